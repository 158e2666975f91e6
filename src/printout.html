<style>
  @page { margin: 8mm }
  body { margin: 0 }
  svg { display: block; margin: 0 auto; background: white; break-inside: avoid }
  svg + svg { break-before: page }
  @media screen {
    body { background: #f1ede4 }
    svg { margin: 8mm auto; padding: 8mm }
  }
</style>

// A web page that plays the frames saved beside it, and lists the slice's shapes.
import markup
import ./folder
import ./story { Story }

// The page's style and script.
const player: Html = embed "flipbook.html"

pub fn page(title: Str, story: Story) -> Text {
  var chapters = List<Html>()
  for chapter in story.chapters {
    number = chapter.first_frame
    chapters.push(
      "<li value='{number}'><button value='{number}'>{chapter.caption.line()}</button></li>\n"
    )
  }

  // The script finds the frames by these links, so that their names are spelled in one place.
  var links = List<Html>()
  for number in 1..=story.frame_count {
    links.push("<a href='./{folder.frame_name(number)}'></a>\n")
  }

  // An entry's number hangs in the list's padding, with a dot and a space after it.
  indent = "{story.frame_count}".size + 2

  html: Html = """
    <!doctype html>
    <html lang="en">
    <meta charset="utf-8">
    <meta name="viewport" content="width=device-width, initial-scale=1">
    <title>{title}</title>
    <img id="picture" alt="The solid's shadow beside its slice">
    <nav><button id="play">Pause</button><input id="frame" type="range" aria-label="Frame" min="1" max="{story.frame_count}"></nav>
    <ol style="padding-left: max(40px, {indent}ch)">{chapters}</ol>
    <div id="files" hidden>{links}</div>
    {player}
    </html>

    """
  html.into_text()
}

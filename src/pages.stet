// What the sheets, the labels and the packing lists have in common as pages of HTML.
import markup

// All that comes before a page's content. The page has to end with </html>.
pub fn opening(title: Str, style: Html) -> Html {
  """
    <!doctype html>
    <html lang='en'>
    <meta charset='utf-8'>
    <meta name='viewport' content='width=device-width, initial-scale=1'>
    <title>{title}</title>
    {style}
    """
}

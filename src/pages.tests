test "a page opens with its title, escaped, and then its style" {
  text = opening("</title> & co", "<style></style>").into_text()
  expect text.starts_with("<!doctype html>\n<html lang='en'>\n<meta charset='utf-8'>\n")
  expect text.ends_with("<title>&lt;/title&gt; &amp; co</title>\n<style></style>")
}

// Draws forms, and has the html package say what they would send.

import html
import nobreak/languages { french }
import ../helpers { DrawnProfile, Picks, drawn_text, stable_html }
import ../test/support/profiles { everywhere }

const options = `<option>|<OPTION selected>|<option/>|<option data-value="x">|<option value=n>`
  + `|<option title="a value=1">|<option title= value>|<option values>|<option a='b'VALUE>`

const ends = "</option>|</option >|<optgroup>|</optgroup>|<select>|</select>|<datalist>|</datalist>"

const others = "<b>|</b>|<br>|<options>|<code>|</code>|<pre>|</pre>|<textarea>a ?</textarea>"
  + "|<!-- </option> -->|<a x='</select>'>|<script>'<option>'</script>"

const texts = "10 kg|Oui?|à |&nbsp;| , |«a»|:|10 kg|Oui?|à "

// Returns what each option and each textarea of the page would send.
fn values(page: Str) -> List<Text> {
  var sent = List<Text>(), sends_text = false, in_textarea = false
  for token in html.tokens(page) {
    match token {
      :start(tag) if tag.name == "option" => {
        sent.push(tag.get("value") else "")
        sends_text = tag.get("value") is none
      }
      :start(tag) if tag.name == "textarea" => {
        sent.push("")
        in_textarea = true
      }
      :start(tag) => if tag.name is "optgroup" | "select" | "datalist" { sends_text = false }
      :end("textarea") => in_textarea = false
      :end("option" | "optgroup" | "select" | "datalist") => sends_text = false
      :text(text) if sends_text or in_textarea => sent[sent.size - 1].add(text)
      else => {}
    }
  }

  sent
}

test "a form sends what it sent before" (picks: Picks, drawn: DrawnProfile) {
  page = drawn_text("{options}|{ends}|{others}|{texts}", picks)
  for profile in [drawn.profile(), french(), everywhere(:narrow, limit: 30)] {
    expect values(stable_html(page, profile).text) == values(page)
  }
}

// Runs long and awkward HTML through the package. Any of it would take hours if the work grew with
// the square of a page's size.

import nobreak { respace_html }
import nobreak/languages
import ./support/large_inputs { Call }
import ./support/profiles { tight }

fn main() -> u8 {
  copies = if Env.args() is [count] { count.to_int() else panic("not a count") } else { 100_000 }
  html = Call { run: respace_html }
  many = 5 * copies
  french = languages.french()

  paragraph = `<p>«<i>D&eacute;j&agrave;</i>?» dit <a href="/x">M. Roux</a>: <kbd>10</kbd> kg!</p>`
  passed = [
    html.check("a page", paragraph.repeat(copies), french, given_up: 0),
    html.check("no markup", "«Déjà?» dit M. Roux: 10 kg! ".repeat(copies), french, given_up: 0),
    html.check("tags in one word", "a<b>".repeat(many) + "?", french, given_up: 1),
    html.check(
      "tags in one gap",
      "a" + "</b>".repeat(many) + " <b>".repeat(many) + "?",
      french,
      given_up: 0,
    ),
    html.check("invisible marks", "a" + "&lrm;<b> ".repeat(many) + "b", tight, given_up: 1),
    html.check("one tag", "<a " + "b='>' c=d e ".repeat(many) + ">?", french, given_up: 0),
    html.check("unfinished tags", "<a b='".repeat(many), french, given_up: 0),
    html.check("unfinished comments", "<!-- >".repeat(many), french, given_up: 0),
    html.check("unclosed code", "à " + "<code>a".repeat(many), french, given_up: 1),
    html.check("options", "<option>a?<option value>a?".repeat(many), french, given_up: 0),
    html.check(
      "overlapping options",
      "<option><pre></option></pre>".repeat(many),
      french,
      given_up: 0,
    ),
    html.check("almost end tags", "<script>" + "</scrip".repeat(many), french, given_up: 0),
    html.check("touching code", "<code>a</code>".repeat(many) + "?", french, given_up: 1),
    html.check(
      "a chain of code",
      "<kbd>a</kbd> ".repeat(6 * copies),
      tight,
      given_up: copies / 5 - 1,
    ),
    html.check("almost references", "&a&#1&#x".repeat(many), french, given_up: 0),
    html.check("one name", "&" + "a".repeat(5 * many) + " ;", tight, given_up: 1),
    html.check("one number", "&#" + "9".repeat(5 * many) + ";?", french, given_up: 0),
    html.check("almost markup", "< ! ".repeat(many), tight, given_up: many),
  ]

  if passed.has(false) { 1 } else { 0 }
}

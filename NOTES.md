# Notes

## Open questions about the spec
None.

## Rules that must always hold
They hold for plain text, and for HTML as a reader sees it.

- Only spacing changes. Every other character stays as I wrote it, in order, and so do my line breaks.
  In HTML, my markup comes out byte for byte, and none is made or lost. So does all that's inside a
  `code`, `kbd`, `samp`, `pre`, `script`, `style` or `textarea` element, and an `option` sends the
  value that it sent before.
- A second pass changes nothing.
- My clock times, my addresses and my `:)` `:(` `;)` `:-)` `:-(` `;-)` and `!=` come out as they
  went in.
- No two words are run into one. Outside an address, the language profiles never remove the space
  between one of those seven marks and a word.
- Where rules disagree about a gap, the higher priority wins.
- Nothing is glued into a run that's longer than my limit, and a bond is released only if it's the
  weakest in a run that would be too long.
- Every bond that's given up is listed.
- A reader sees the same spaces whether or not my text has invisible characters or inline tags. So
  HTML gets the spaces that the plain call gives its text, unless that would make markup or a
  reference.
- A number stays with its square or cubic unit wherever it would stay with a plain unit of the same
  length. For "m/s²", that unit is "km/h".
- The time grows in step with the input, whatever the text.

## Other rules that a user would notice

### Words, numbers and marks
- A period, colon, slash, hyphen, apostrophe or any of "@_+&=#%~*" with letters or digits touching
  both sides is part of a word or an address, so no rule sees a gap in "note:this", "end.Next",
  "and/or" or "10%-20".
- "9am", "10.30am", "9h" and "14 h 30" are numbers and units, like "9kg", so a caller's rule that
  inserts a space would part "9am". "9:30am" and "9h30" are clock times.
- A number isn't seen at the end of a longer word, so "m=10 kg" gets no bond.
- A comma ends a square or cubic unit as it ends "kg", so "45 m²,60 m²" has two bonds, and "_m2,5/a"
  is no path. But "m/s²" looks like an address, as "m/s" and "km/h" do, so "9 m/s²,then" has none.
- "10--20" is two numbers and a mark, and "Dr..." has no "Dr." in it. U+2010 and U+2011 are hyphens
  too, in a row and in an initial.
- An initial is a lone capital, or several joined by hyphens, with a period after the last. That's so
  even at a sentence's end, as in "plan B. Then". At the end of a longer word, it's only seen after a
  period or an elided word, as in "J.-P." and "d'A-M.", and not in "type-A." or "US-A.".
- A space stays if removing it would make or lengthen a row, as in ". . .". If several removals would
  together make one token, as in "10 : 30", all of those spaces stay.

### Addresses
- A postal address is ordinary text, and a path that has spaces is several words.
- Once a word looks like an address, so is a "?", "!", ";" or "," inside it. A mark or a symbol at
  its end isn't part of it, and is spaced like any other, unless it's a slash, a backslash, "=",
  "#", "::", or closes a bracket or a "«" that the address opened. Such an end is no part of a smiley
  or a "!=", so "a.fr!=" is one token, and "fe80::(" and "well::(" end in a parenthesis.
- What surely begins an address, as "https://", "a.fr/", "a.fr?q=", "C:\", "~/" and a second slash
  do, goes on to the last letter or digit before a space, or before a "»" that it didn't open. So no
  rule sees a gap in "a.fr/b—then". But "and/or", "/a" and "a.fr" end at a long dash or a symbol.
- A path may begin with "/", "./", "../", "~/", "~name/", ".name/", "_name/" or a backslash, an
  e-mail address with "_", and a network address with "::" or, if it has a port, "[".
- No other mark at an address's edge is part of it. So French puts a space in "a.fr/Yahoo!",
  "a!b@c.fr" and "localhost?x=1", and a caller's inserting rule can part "a.fr/id-", "$HOME/bin",
  "+33@a.fr" or "_dmarc.a.fr".
- Digits with three periods among them look like an address, as "10.0.0.1" does, even in a sum such
  as "1.000.000.000". They still match `:number`.

### The language profiles
- They only add a space for French punctuation and "%", so "10kg" gets none.
- French keeps "h" with a number that follows it, at a unit's priority, so "14 h 30" is one run.
  "14 h30" gets no bond, since "h30" is one word.

### The limit
- A letter with its accents, or an emoji, counts as one character. A format character that has no
  width, such as U+2062, counts as none, even if the rules see it. A hyphen, a zero-width space or a
  `<wbr>` doesn't end a run.
- An inserted bond that doesn't fit becomes an ordinary space, and is listed. So a very long word
  before a French "?" gets a space that a line can break at, where it had none.
- A weak bond is kept if releasing it wouldn't help, as when the strong bond of its run can't fit
  even alone.
- A no-break space that came with the text counts toward its run's length, unless it's at the run's
  start or end.

### Invisible characters
- They are U+00AD, U+200B, the word joiners U+2060 and U+FEFF, and the direction marks U+061C,
  U+200E, U+200F, U+202A to U+202E and U+2066 to U+2069. `one_of` ignores them in its list too.
- A gap's new space takes the place of its first old one, among any invisible characters. If it had
  none, the new one goes before them if a letter or a digit follows, and otherwise after them.

### HTML
- A tag begins with "<" or "</" and an ASCII letter, and ends at the first ">" outside a quoted
  attribute value. As in a browser, only a quote that follows an attribute's "=" begins a value.
- A comment runs from "<!--" to the next "-->", so "<!-->" only begins one. Any other "<!" or "<?"
  runs to ">". Any other "<" is text.
- A `code`, `kbd`, `samp`, `pre`, `script`, `style` or `textarea` element ends at the first end tag of
  its name. One that's never closed takes in the rest of the input, as does an unfinished tag or
  comment. "<code/>" opens one too.
- `script`, `style` and `textarea` hold no markup. The other four do, so a "</pre>" inside a comment,
  a quoted value or one of those three isn't an end tag. The one in "<pre>a<b</pre>" is.
- The text of an `option` with no `value` runs to the next start or end tag of an `option`,
  `optgroup`, `select` or `datalist`, or else to the end of the input. That holds even if the option
  begins inside a `code` or `pre` element that ends sooner. `<option value>` has a value.
- A rule may remove the space between a word and a `code`, `kbd` or `samp` element, since that never
  merges. A tab or a line break inside one counts as a character, and a tag as none.
- A reference needs its ";", and its name is an ASCII letter and then any letters or digits. So
  "&copy" is text, and a caller's rule may make it from "& copy", though a browser shows it as "©".
- "&#128;" to "&#159;" are read as a browser shows them, so "&#156;" is "œ". "&#0;" is no character.
  "&#9;" and "&#10;" are a tab and a line break.
- It doesn't matter which inline tags a unit's "2" or "3" is in, so "5 m<sub>2</sub>" and
  "5 <sup>m2</sup>" get a bond. And "m<sup>2,5</sup>" is read as "m2,5", which ends at its comma.
- A reference that's read as one symbol is shown as it was written in a listed bond's sides.
- If several removals would together make markup or a reference, as in "& amp ;", all of those
  spaces stay. As with any that would merge, that's settled before the limit is looked at.

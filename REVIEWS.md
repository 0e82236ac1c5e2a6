# Reviews

## 2027-01-07, at 63b2c90

A ~ is a no-break space and a ^ is a narrow one. The limit is 30 unless another is given.

### What was tried
- About 250 texts and pages written by hand, among them addresses, times, units and broken markup.
- 600,000 drawn pages, each passed twice, and 150,000 drawn texts with and without inline tags and
  references. They used the five languages, a rule that removes every space and one that inserts
  everywhere, at limits from 0 to 30. Nothing panicked, and no text or list differed.
- 150,000 square and cubic units in drawn prose, each against a plain unit (`km/h` for `m/s²`), and
  every HTML 4 name against Python's table. None was wrong.
- The time for 17,000 short patterns, each repeated, which found bug 2. 40 MB of prose or HTML took
  under 3 s and 700 MB.

### Bugs, worst first
1. **French puts a space inside a web address that has a `<wbr>`.**
   - Input, as HTML: `https://example.org/<wbr>recherche?q=studio` and `https:<wbr>//example.org`.
   - Right: both unchanged. SPEC.md leaves addresses alone, and rules 3 and 11 of NOTES.md say so of
     HTML "as a reader sees it". `<wbr>` is the usual way to let a long address wrap, and a reader
     sees one address. README.md has such a tag act as a line break, but not that it may harm one.
   - Seen: `https://example.org/<wbr>recherche^?q=studio` and `https~:<wbr>//example.org`, with
     nothing listed. A reader who copies either gets a wrong address.
2. **Since the ticket on square and cubic units, the time can grow with the square of the input.**
   - Input, in English, plain: `_m2,` 75,000 times with no spaces, which is 300 KB. `.m²,` and
     `_45m²,` do the same, and so does HTML. It isn't prose, but the owner runs readers' comments
     through the package, so a stranger could send it.
   - Right: well under a second. README.md says that the time grows in step with the input, and
     `_kg,` 75,000 times takes 0.04 s.
   - Seen: 161 s. 10, 20 and 40 KB take 0.17, 0.66 and 2.6 s. At f5c01fe, 40 KB took 0.001 s.
3. **`m/s²` loses its number where a plain unit of its length keeps it.**
   - Input, in English, as HTML: `9.8 m/s<sup>2</sup>.<sup>[1]</sup> Next`. In French:
     `9 m/s²,10 m/s²`.
   - Right: `9.8~m/s<sup>2</sup>.<sup>[1]</sup> Next` and `9~m/s²,10~m/s²`. The ticket has it
     "treated like `kg`", and rule 12 has no exception. `kcal` gets its bond in each of those places.
   - Seen: both unchanged, with nothing listed. `km/h` also loses its bond before that footnote.
     NOTES.md names the comma's case, but the owner hasn't agreed to it.
4. **An exponent that begins with `2,` or `3,` is cut at its comma.**
   - Input, as HTML: `5 m<sup>2,5</sup>`, in German, and with a caller's rule that inserts an ordinary
     space after `one_of(",")`.
   - Right: unchanged, as at f5c01fe, and as `m<sup>1,5</sup>` is. The ticket has other raised text
     "spaced as it is today", and rule 13 keeps exponents as they were written.
   - Seen: `5~m<sup>2,5</sup>` in German, and `5 m<sup>2, 5</sup>` with the caller's rule.
5. **A CR LF inside a `code` element counts as two characters if the code is all ASCII.**
   - Input, in English, as HTML, with a limit of 5: `a <code>e\r\nb</code>`.
   - Right: `a~<code>e\r\nb</code>`, since NOTES.md counts a line break there as one character. That's
     the answer with `\n` alone, or with `é` for `e`.
   - Seen: no bond, and it's listed as too long.

### For the owner to decide
Each of these follows a ticket or a line of NOTES.md, but could hurt a user. None is in `given_up`.
- **Should code in a template be left alone?** `<?` and `<!` end at the first `>`, so French turns
  `<?php echo $p->nom; ?>` into `<?php echo $p->nom^;^?>`, and likewise respaces CDATA that has a `>`.
  It also respaces `{{ a ? b : c }}`, and the TeX in a MathML `annotation`.
- **Should an element inside one of the same name be counted?** The first end tag ends both, so French
  turns `<samp>a <samp>b</samp> c; d?</samp>` into `<samp>a <samp>b</samp> c^; d^?</samp>`.
- **Should a self-closed `<style/>` in SVG, or `<script src="a.js"/>` in XHTML, end there?** Today
  nothing after it is respaced, as in `<svg><style/></svg><p>Oui? 10 kg</p>`.
- **Should a footnote's number cost a unit its bond?** By rule 10 it's read as part of the unit, so
  `45 m<sup>2</sup>.<sup>1</sup>` and `10 kg<sup>1</sup>` get none. Nor do `45 m<sup>2</sup>/an` and
  `3x4 m²`, which a listing could have.
- **Should the only space between two words be removed?** English turns `hello ,world` into
  `hello,world`. Polish turns the typed quotes of `Powiedział ,,tak''` into `Powiedział,,tak''`.
- **Should `var`, `font` and `tt` be inline?** They act as line breaks, so `10 <font>kg</font>` gets no
  bond. And with a limit of 5, English bonds `a <b>big</b><var>gest</var>`, which shows as a run of 9.
- **Should a line break in HTML's source stop a bond?** In a page that an editor has wrapped,
  `<p>Oui\n?</p>` stays as it is, so a line can begin with the `?`.
- **Should a reference with no `;` be kept as a browser reads it?** A caller's rules can turn `& copy`
  into `&copy`, and `&copy` into `&^copy`. `45 m&sup2` gets no bond.

## 2027-01-07, a second review, at 1c1cdfc

The code is as it was for the review above, so its bugs and questions still stand and aren't repeated.
~, ^ and the limit are as there.

### What was tried
- About 400 texts and pages written by hand, through a project that added the package with `stet add`.
  They had invisible characters, typed dashes and ellipses, listed marks of several characters, and
  HTML that a browser reads in its own way. README.md's three examples print what it says.
- 253 real pages (15 MB) in three languages and at two limits, read before and after by Python's
  parser, and 2,971 real text files (30 MB). No markup changed, and a second pass changed nothing.
  French left whole all 82,662 of the addresses and clock times that a pattern picked out of them.
- 40,000 drawn texts with composed and with decomposed accents, which got the same spaces, and 40,000
  drawn pages with code elements, whose runs fit the limit when counted apart from the package.
- 40,000 pairs of paragraphs, passed together and apart. Four differed, as in the last question below.
- The time for long runs of accents, flags, joiners and soft hyphens, which grew in step with the input.
  10 MB of French prose took 1.5 s. Nothing panicked in any of this.

### Bugs, worst first
1. **An invisible character beside a gap defeats its rule, and French doubles the space.**
   - Input, in French, as HTML: `Poids &rlm;: 454 g&lrm;` and `Oui&#8288;&thinsp;&#8288;?`. Direction
     marks come along with pasted text, and word joiners around a thin space are a way to bond it.
     The characters themselves do the same in plain text, and so does a zero-width space.
   - Right: what a reader sees as `Poids~: 454~g`, which is the answer without the marks, and one narrow
     space before the `?`. SPEC.md keeps a number with its unit, and French punctuation with its word.
     NOTES.md has no exception for these characters.
   - Seen: `Poids &rlm;~: 454 g&lrm;` and `Oui&#8288;&thinsp;&#8288;^?`, with nothing listed. Each has
     two spaces before its mark. A line can still begin with the colon, and `454 g` has no bond.
     Likewise a caller's rule for `one_of("Kapitel")` and `:number` misses `Ka&shy;pi&shy;tel 5`.
2. **A typed `...` or `--` between two words hides both from the rules.**
   - Input, plain. English: `It weighed 10 kg--a lot, said--Mr. Smith`. Polish: `Tak...a potem`. French:
     `Quoi...vraiment?Non`.
   - Right: `It weighed 10~kg--a~lot, said--Mr.~Smith`, `Tak...a~potem` and `Quoi...vraiment^?Non`, which
     are the spaces that they get with `—` or `…`. NOTES.md only makes a period or a hyphen part of a
     word if letters or digits touch both its sides, and none of these is an address.
   - Seen: all unchanged, with nothing listed. A caller's inserting rule for `one_of("... --")` doesn't
     see `wait...what` or `a--b` either.
3. **A rule can put a space inside a mark that it lists.**
   - Input: `a --- b`, with a rule that has `right: one_of("-- ---")`, `spacing: :unbreakable` and
     `inserts: true`, to keep a typed dash with the word before it.
   - Right: `a~--- b`. README.md has `one_of` match "any of those words, marks or abbreviations", and
     `---` is one of them.
   - Seen: `a~-~-- b`, with nothing listed.

### For the owner to decide
Each of these follows a ticket or the profiles as written, but could hurt a user. None is in `given_up`.
- **Should an `option` with no `value` be left alone?** A form sends its text, so after French turns
  `<option>Oui?</option>` into `<option>Oui^?</option>`, the server gets a value that it doesn't know.
- **Should French remove a writer's space between `?`, `!` and `:`?** It turns `Oui ! :D` into
  `Oui^!:D`, `Réponse : ?` into `Réponse~:?`, and a title's `l'art ? : essai` into `l'art^?: essai`.
  And a quoted mark gets unequal spaces, as in `«^?~»`.
- **Should a space stay if removing it makes `</`?** A caller's rule for no space before `/` turns
  `<p>a < / b</p>` into `<p>a~</ b</p>`. That's text by the ticket, but by HTML's rules it begins a
  comment, which hides the `b` and the end tag. README.md names this as a gap in its test.
- **Should scripts and titles end where a browser ends them?** French puts a space in the script of
  `<script><!-- w("<script>a</script>"); --></script>`, before its `;`. And nothing is respaced after
  `<title>La balise <code></title>`, or after the empty comment `<!-->`.
- **Should an address go on through a `code` element?** French turns `https://a.fr/<code>id</code>?x=1`
  into `https://a.fr/<code>id</code>^?x=1`. A cure for `<wbr>` alone would leave this.
- **Should HTML 5's names be read?** HTML 4 lacks most Czech and Polish accented letters, so
  `K. &Ccaron;apek` gets no bond. And French adds a second space to `Oui&ThinSpace;?`.
- **Should the groups of a long number be kept together?** French gives `10 000~km`, and Czech
  `10 000~Kč`, so a line can end in "10". Czech's `100,- Kč` gets no bond at all.
- **Should a row of spaces that lines up columns stay?** `Grade A      10   kg` becomes `Grade A~10~kg`.
- **Should a listed phrase or an initial be seen across a line break?** `<td>10 °</td><td>C</td>` gets
  the bond of `°C`. So a text that's passed a paragraph at a time, as README.md suggests, can get
  slightly different spaces.

# Reviews

## 2027-01-07, at 63b2c90

A ~ is a no-break space and a ^ is a narrow one. The limit is 30 unless another is given.

### What was tried
- About 250 texts and pages written by hand, among them addresses, times, units and broken markup.
- 600,000 drawn pages, each passed twice, and 150,000 drawn texts with and without inline tags and
  references. They used the five languages, a rule that removes every space and one that inserts
  everywhere, at limits from 0 to 30. Nothing panicked, and no text or list differed.
- 150,000 square and cubic units in drawn prose, each against a plain unit (`km/h` for `m/s²`), and
  every HTML 4 name against Python's table. None was wrong.
- The time for 17,000 short patterns, each repeated, which found bug 2. 40 MB of prose or HTML took
  under 3 s and 700 MB.

### Bugs, worst first
1. **French puts a space inside a web address that has a `<wbr>`.**
   - Input, as HTML: `https://example.org/<wbr>recherche?q=studio` and `https:<wbr>//example.org`.
   - Right: both unchanged. SPEC.md leaves addresses alone, and rules 3 and 11 of NOTES.md say so of
     HTML "as a reader sees it". `<wbr>` is the usual way to let a long address wrap, and a reader
     sees one address. README.md has such a tag act as a line break, but not that it may harm one.
   - Seen: `https://example.org/<wbr>recherche^?q=studio` and `https~:<wbr>//example.org`, with
     nothing listed. A reader who copies either gets a wrong address.
2. **Since the ticket on square and cubic units, the time can grow with the square of the input.**
   - Input, in English, plain: `_m2,` 75,000 times with no spaces, which is 300 KB. `.m²,` and
     `_45m²,` do the same, and so does HTML. It isn't prose, but the owner runs readers' comments
     through the package, so a stranger could send it.
   - Right: well under a second. README.md says that the time grows in step with the input, and
     `_kg,` 75,000 times takes 0.04 s.
   - Seen: 161 s. 10, 20 and 40 KB take 0.17, 0.66 and 2.6 s. At f5c01fe, 40 KB took 0.001 s.
3. **`m/s²` loses its number where a plain unit of its length keeps it.**
   - Input, in English, as HTML: `9.8 m/s<sup>2</sup>.<sup>[1]</sup> Next`. In French:
     `9 m/s²,10 m/s²`.
   - Right: `9.8~m/s<sup>2</sup>.<sup>[1]</sup> Next` and `9~m/s²,10~m/s²`. The ticket has it
     "treated like `kg`", and rule 12 has no exception. `kcal` gets its bond in each of those places.
   - Seen: both unchanged, with nothing listed. `km/h` also loses its bond before that footnote.
     NOTES.md names the comma's case, but the owner hasn't agreed to it.
4. **An exponent that begins with `2,` or `3,` is cut at its comma.**
   - Input, as HTML: `5 m<sup>2,5</sup>`, in German, and with a caller's rule that inserts an ordinary
     space after `one_of(",")`.
   - Right: unchanged, as at f5c01fe, and as `m<sup>1,5</sup>` is. The ticket has other raised text
     "spaced as it is today", and rule 13 keeps exponents as they were written.
   - Seen: `5~m<sup>2,5</sup>` in German, and `5 m<sup>2, 5</sup>` with the caller's rule.
5. **A CR LF inside a `code` element counts as two characters if the code is all ASCII.**
   - Input, in English, as HTML, with a limit of 5: `a <code>e\r\nb</code>`.
   - Right: `a~<code>e\r\nb</code>`, since NOTES.md counts a line break there as one character. That's
     the answer with `\n` alone, or with `é` for `e`.
   - Seen: no bond, and it's listed as too long.

### For the owner to decide
Each of these follows a ticket or a line of NOTES.md, but could hurt a user. None is in `given_up`.
- **Should code in a template be left alone?** `<?` and `<!` end at the first `>`, so French turns
  `<?php echo $p->nom; ?>` into `<?php echo $p->nom^;^?>`, and likewise respaces CDATA that has a `>`.
  It also respaces `{{ a ? b : c }}`, and the TeX in a MathML `annotation`.
- **Should an element inside one of the same name be counted?** The first end tag ends both, so French
  turns `<samp>a <samp>b</samp> c; d?</samp>` into `<samp>a <samp>b</samp> c^; d^?</samp>`.
- **Should a self-closed `<style/>` in SVG, or `<script src="a.js"/>` in XHTML, end there?** Today
  nothing after it is respaced, as in `<svg><style/></svg><p>Oui? 10 kg</p>`.
- **Should a footnote's number cost a unit its bond?** By rule 10 it's read as part of the unit, so
  `45 m<sup>2</sup>.<sup>1</sup>` and `10 kg<sup>1</sup>` get none. Nor do `45 m<sup>2</sup>/an` and
  `3x4 m²`, which a listing could have.
- **Should the only space between two words be removed?** English turns `hello ,world` into
  `hello,world`. Polish turns the typed quotes of `Powiedział ,,tak''` into `Powiedział,,tak''`.
- **Should `var`, `font` and `tt` be inline?** They act as line breaks, so `10 <font>kg</font>` gets no
  bond. And with a limit of 5, English bonds `a <b>big</b><var>gest</var>`, which shows as a run of 9.
- **Should a line break in HTML's source stop a bond?** In a page that an editor has wrapped,
  `<p>Oui\n?</p>` stays as it is, so a line can begin with the `?`.
- **Should a reference with no `;` be kept as a browser reads it?** A caller's rules can turn `& copy`
  into `&copy`, and `&copy` into `&^copy`. `45 m&sup2` gets no bond.

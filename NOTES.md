# Notes

## Open questions about the spec
- **Is a weak bond released when that doesn't help?** If the strong bond of a run can't fit even
  alone, releasing the weak one first gains nothing. The spec lists the bonds that it "had to give
  up", so such a weak bond is kept.
- **Which addresses are meant?** Web, e-mail, network and file addresses. A postal address is
  ordinary text.
- **May a line break at a narrow space?** No. It's the one that French puts before "?", so it's a
  bond like any other.
- **What if two rules have the same priority?** The one that's listed first wins.

## Rules that must always hold
1. Only spacing changes. Every other character stays, in order, and so do my line breaks.
2. A second pass changes nothing.
3. My clock times and addresses come out as they went in, and no two words are run into one.
4. Where rules disagree about a gap, the higher priority wins.
5. Nothing is glued into a run that's longer than my limit.
6. A bond is released only if it's the weakest in a run that would be too long.
7. Every bond that's given up is listed.

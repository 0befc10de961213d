# Notes

## Open questions
- **Does a dead person's note count as a detail of a living person whom it mentions?** The spec keeps
  a note's text exact, so nothing is blacked out inside one.
- **Should a placeholder have a name, such as "Living"?** The spec says "blank" and "only family
  links", so it has no name and no sex.

## What must always hold
1. Every pointer in the file that I send leads to a record in that file.
2. Anyone who may be living is a blank placeholder, with nothing but family links.
3. If the dates leave doubt, the person counts as living.
4. A note that's kept has exactly the text that I wrote, however it was split across lines.
5. The file has the whole branch that I chose, with its sources, and nobody from outside it.
6. My own tree is never changed, and a failed run leaves no half-written file.

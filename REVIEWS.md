# Reviews

## 2027-01-08, at 4f39d6e

One bug, in how the page looks. None was found in the scripts, the exam, the marks or the leftover words.

### Bug: with a dark high-contrast theme, the inked signs all but vanish

- **Input.** Open `/?colony=wood-7` in Chromium with forced colors and a dark scheme, which is what a dark contrast theme in Windows asks for. I emulated it, with `forced-colors: active` and `prefers-color-scheme: dark`. Look at the notebook, at a vowel's tab in the theory, at "Strokes as buttons" in the last question, and at the result.
- **Right answer.** The signs are as legible as the text beside them. SPEC.md has the player compare the shapes, and while a question waits the notebook is where the earlier ones are.
- **What it did.** The paper turns black and the text white, but the signs stay dark brown: rgb(43, 32, 24) on black, a contrast of 1.3 to 1. That goes for the notebook, the theory's pictures of turns and marks, the wrong answers and the final chart. The twenty buttons for a shape's strokes look alike until they're pressed, since only their guide lines show clearly. The sand and the tracing paper are fine, and so is ordinary dark mode.

### For the owner to decide

Each of these can cost a player a mark or some work.

1. **A tab with the previous page disagrees about a mark.** Open wood-7 in a tab with the page of 50e5064, and in one with today's. In today's, sit the exam, answer "tosu" and dictate "pumoka". In the old one, press "Next word", which shows pumoka, and answer "pumoka". It says "Right", while today's says "Not quite. These signs say “mutapi”". README.md said only that an old tab ignores leftover words.
2. **A rare older save loses a mark,** though the ticket says that older saves open as they were. The same moves, stored by hand, open as ✓ ✓ at 50e5064 and as ✓ ✗ today. README.md says how an earlier version could have saved them.
3. **A browser that's killed loses its latest moves.** I dictated "pa", then "pi" 12 seconds later, and killed Chromium 2 seconds after that. Both words were gone. Stet's guide says that up to a minute can be lost, which README.md didn't mention.
4. **Two tabs that save at the same instant lose a move,** even at different colonies. That happened in 10 tries of 10, by script. A person is unlikely to be so quick.
5. **The 101st colony erases the oldest visit,** with no notice. Its exam was half done, and began afresh.

### What else was tried

- The built page in Chromium, by mouse, keyboard and touch, from 360 to 1920 wide: whole visits, double clicks, a held Enter, Back and Forward, a frozen tab, a draft in Back's cache, full storage, a damaged save, 25 odd addresses, and odd or huge typed words.
- 300 random changes to a theory's vowels, with reloads, against a plain model.
- The proved rules, in 600 random visits that kept dictating the exam's own words. Each stroke was traced in both directions and tapped. slow/every_colony.stet passes.
- Three planted mistakes, which `stet prove` passed: saved moves replayed backward, a theory's shape flipped before its vowel's effect, and typed words refused at five letters. The tests weren't run on them.
- Not tried: a screen reader, another browser, or a real phone.

## 2027-01-08, a second review, at bf41b62

One new bug, on the canvas. Again none was found in the scripts, the exam, the marks or the theory. The code hasn't changed since the review above, so its bug and its five points still stand.

### Bug: once the browser's graphics have been reset, the sand is never wiped again

- **Input.** Open `/?colony=wood-7` in Chromium and sit the exam. Have the browser restart its graphics process, as it may after a driver's fault or when a phone is short of memory. I used the DevTools command `Browser.crashGpuProcess`, once. Answer "tosu" and press "Next word". Go on to the written question.
- **Right answer.** The sand shows the three signs of pumoka and nothing else, and later just the draft. SPEC.md says that the same sounds always give the same signs, and the player gets one try at "what is shown". The browser restores the canvas by itself, and the page goes on drawing there.
- **What it did.** The ground went, and everything that was drawn from then on stayed. Under "Read this", pumoka lay on top of tosu, with "to" and "su" still painted beneath it, among the smeared tracks of every ant. Half of the canvas was dark, against 7% without the reset. At the written question 78% was, so a draft couldn't be made out, and the notebook has no copy of that.
- **How far it goes.** It happened at every try: in the build and the release, with and without an accelerated canvas, and with reduced motion. Nothing tells the player what's wrong. A reload mends it and keeps the visit. I haven't seen a reset happen unprompted, so I can't say how common one is.

### For the owner to decide

1. **In a wide, short window, the answer is at the far end of the page.** At 932 by 350, a large phone held sideways, sit the exam at wood-7. The sand stays pinned, with the field and the sound keys below the window's edge. "Answer" isn't all in view until 740 of the page's 826 pixels have been scrolled, long after the notebook has gone, and that width has no bar to lead there. At 1093 by 500, each Tab along a verdict's sound keys scrolls the notebook further, and leaves the key mostly out of view.
2. **A screen reader isn't handed the mark for the written word.** After "Hand it in", the focus goes to "See your result". Its description is "The ants are showing you how they write “nupa”. You wrote…" and the strokes, whether they were right or wrong, and no live region gives the mark. The player has to go back to the heading. I read this from Chromium's accessibility tree, and not with a real screen reader.
3. **A pinch or a swipe on the draft draws on it.** At 390 by 750, spreading two fingers didn't zoom, and added a lower right slant. One swipe up the right sign added four strokes. There's no undo, but each can be tapped out before the word is handed in.
4. **Very large type makes a phone scroll sideways.** With the browser's font at 24 pixels, "mamomuma" dictated and a sign traced, the page was 427 wide in a window of 360.

### What else was tried

- 48 whole visits to the released site, twelve of each species, with random words, leftover words, theories and reloads. A separate speller, fed only the final chart and rules, agreed with every word's signs, each verdict's list of readings, each reading's mark, each fit or clash, and the theory's report. The readings given were random, so this says little about marking right ones.
- The tests of addresses, colonies, visits, the journal and the theory's report, run as the page's JavaScript (`stet test --js`). `stet release` passes.
- Blocked storage, which plays on and says that it can't save. "Turn" on a draft in a tab that had really been frozen. Double taps on "Hand it in" wherever the next button lands under it, in eleven windows. A drag that ends outside the sand, and two mouse buttons at once.
- A light high-contrast theme, Chromium's automatic darkening and an Arabic locale, in which the signs are all legible. Two idle minutes and 120 changes of colony, which added 1.4 MB to the heap.
- Not tried: a real screen reader, another browser, or a real phone.

# The Ants Take Dictation

This is a puzzle for people who like languages. A colony of ants spells any word that you give it, in a script that's generated for that colony. You get five or six words to work out how it writes, and then the queen sets an exam.

## A short visit

Run `stet run --watch`, and open http://127.0.0.1:8080/?colony=wood-7 in a browser that hasn't played there.

1. The ants have spelled their colony's name, na·tu·ki, with one sign for each syllable. You have 6 words left.
2. Type `papipo` and press **Dictate**. The ants form three signs, your notebook gets a copy, and 5 words are left.
3. In the notebook, pick the first sign of pa·pi·po and then the third. The tracing paper says "They don’t match this way up." Press **Turn**, and it says "They match exactly."
4. Pick the second sign, and it says "Only their marks differ." So all three are one shape, which is *p*. Here *a* turns it, *i* sets a peak above it, and a last *o* vanishes.
5. Press **Sit the exam** and then **Begin**. Answer `tosu`, `pumok` and `simano`, and press **Next word** after each. All three are right. The second could also be read as “pumoka” or “pumoko”, since a last *a* vanishes too.
6. The queen asks you to write “nuko”. Switch on **Strokes as buttons**, pick the first stroke for each sign, and press **Hand it in**. That guess gets "Not quite."
7. Press **See your result**. It says "3 of 4. You pass, and may call yourself an ant of letters", and shows you the whole script.

## Running it

The game is a web page written in Stet. Serving it needs Node 22.15 or later, and its tests need Chromium.

    stet run --watch                 # serves the page
    stet test                        # runs the tests
    stet test --scripts              # also runs test/, which drives Chromium from Node
    stet prove                       # proves the claims
    stet run slow/every_colony.stet  # tries every address, in about four minutes
    stet release                     # writes the site to site/dist

## The rules

**Words.** A word has up to four syllables, made from *p t k m n s* and *a i o u*. Each consonant has a shape, and a lone vowel borrows a silent one. A vowel may turn or flip the shape, add a mark to it, or vanish at the end of a word. There are four species of ant, each harder than the last.

**Dictation.** You may spend your words before the exam, or at the verdict on any of its three readings. The notebook lists the colony's name, your words, and each exam word that has had its verdict. Before the exam and at those verdicts, the ants show any of those again for nothing. Any other word costs one, even a reading that you've given. After the result they spell whatever you like.

**The exam.** You read three new words and assemble a fourth from strokes, and they may have sounds that you never tried. You get one try at each, and three right is a pass. Only the word that was just marked has its syllables painted under its signs, with a vanished vowel in parentheses, as in “k(a)”. A verdict repeats a wrong reading in letters only, and the result shows its signs. If you dictate a word that's spelled like a question still to come, the queen replaces that question without telling you.

**Your theory.** You may keep a theory of the script, and no guess is refused. Its shapes and effects begin unknown, and can be made unknown again. You give a tracing to a consonant as it lies, without its marks. You give each vowel an effect, which is a turn and then a mark, and you say which last vowels vanish and which way words run. A vowel can be split, with one effect for *p*, *t* and *k* and another for the rest. Both halves begin with the effect that it had, and joining them keeps the first that's known.

Your signs are violet and dashed, and fill a chart of 34 cells. A word in the notebook *clashes* if your theory makes one of its signs differently, *fits* if it makes them all correctly, and is otherwise *open*. The result fixes your theory and marks it, unless its chart is blank. That has no effect on your score. The theory lies beside the notebook in a wide window, and beneath it in a narrower one. On a phone, a bar along the bottom leads to each.

**Addresses.** A colony's address gives a friend the same script. Capitals, leading zeros and punctuation at the end don't matter, so `Wood-07).` opens wood-7. Any other slip leads to the last colony played, or to a new one, with a notice that quotes up to 40 characters of the code. The notice stays until you dismiss it, reload or go to another colony.

**Saving.** The browser keeps your words, answers, theory and half-assembled word at the last hundred colonies, and lists the last eight. Changing a theory counts as playing at a colony, but just opening one doesn't. Tabs share a visit. One that has fallen behind catches up at its next move, and drops that move if it was meant for an earlier step.

## What's proved, and what's only tested

The proofs are about the rules. The page is only tested, which covers how it reads typed letters, what it passes to the rules, how it rebuilds a visit from the saved moves, and all that it shows. No proof says that the code finishes, or that it never stops with an error.

**The same sounds always give the same signs.** It's proved that a word has one sign for each syllable, taken from the colony's chart and laid out in its direction, and that no move changes the script. It's only tested that an address always gives the same script, name and exam. The tests compare 400 colonies with the first version's, and slow/every_colony.stet compares all 399,996 scripts and names.

**Different sounds never share a sign by accident.** It's proved that every syllable has strokes, that no two have the same set, and that two words are spelled alike only if a vanishing last vowel is all that differs. Those proofs hold because each script is checked as it's generated, and the page would stop if one failed. It's only tested that every address passes that check, that different strokes look different, and that all are in view.

**Exam words are new.** It's proved that no exam word is the colony's name or a dictated word, or is spelled like another exam word. Until it's answered, it isn't spelled like any word in the notebook, and no verdict can put it on the sand. It's only tested that the queen favors syllables that you haven't seen, that her third word ends in a vanishing vowel if there is one, and that nothing else gives a word or the script away.

**You get just the colony's five or six words.** It's proved that a word is taken exactly when the rule for dictation allows, so the questions to come have no say in it. At a reading's verdict, the word for the sand is proved to be the one that you picked from the notebook, or else the one just marked. It's only tested which species allows how many words, that the count is right, and that the page looks no different when a question is replaced.

**The examiner accepts every reading that the script allows.** It's proved that a reading gets its mark exactly when it's spelled as the word shown, and a written word exactly when it has the right signs in order. The score, the pass and a word's list of readings are proved too, and so is that no right answer is too long to give. The list of wrong answers is proved to be empty until the result, and then to have just those that lost their marks. It's only tested that the form lets you enter each answer, what a verdict says, and that before the result the page is the same whichever wrong reading you gave, apart from its letters.

**What's done stays done.** It's proved that no move changes an earlier word, answer or mark, or a question that you've seen, and that a move that isn't allowed does nothing. Saving a move is proved to add it to its own colony, and to leave your theory and the 99 latest other visits alone. Changing a half-assembled word is proved to alter no move, theory or other colony. The compiler checks that nothing but a move, that word or a theory writes to storage. It's only tested that the half-assembled word is kept, that older saves open, and that tabs keep each other's work.

**Your theory tells you nothing that your notebook doesn't, until the result.** It's proved that what it finds depends only on the notebook's words and their signs, and that it isn't marked early. So is that a cell is blank exactly when its shape or effect is unknown, and that each word fits, clashes or is open as defined above. It's only tested that a cell has the sign that its shape and effect make, and that picking one of your signs lights up none of the ants', nor the other way round.

**A theory is marked fairly, and costs you nothing.** It's proved that the true theory fits every word and has all 34 cells right, and that any theory is marked by its signs, its direction and its vanishing vowels. A change is proved to set its own entry, to leave your moves and your half-assembled word alone, and to do nothing after the result. It's only tested that the true theory can be entered from signs that you can trace, that a shape loses its marks, and which effect a vowel keeps when it's split or joined.

**An address opens the colony that it names, or says that it didn't.** It's proved that there's a notice exactly when a code was given and isn't read as the colony that was opened. How a code is read, and what the notice says, are only tested.

**The rules and hints that are shown are true.** This is only tested. A reader who follows the sentences has to arrive at the whole chart, and a linguist has to predict the exam's signs from five words.

**You can see and reach everything.** This is only tested too. The page tests play whole visits, including the one above, and read the signs back from the canvas's pixels. The scripts in test/ check the following, which a page test can't.

- In any window from 320 pixels high, the desk comes straight after the sand, and a control that Tab reaches is wholly in view (reach, reach_large_type).
- From 360 pixels wide, with type up to 24 pixels, every sign lies whole on its paper and the page doesn't scroll sideways (large_type).
- In a dark or light contrast theme, every inked sign has 4.5 to 1 against what it lies on (contrast).
- Only one finger or the left mouse button draws on the sand, and a pinch zooms the page (fingers, mouse).
- If the browser restarts its graphics, the sand comes back as it was (graphics).

## Known limits

- Stet's pages are experimental, and this one has only been tried in Chromium. No real phone, GPU or screen reader has been tried, nor a contrast theme with colors of its own.
- A browser that's killed can lose its last minute of saves. Two tabs that save within a few milliseconds can lose a move or a change to a theory, even at different colonies.
- Playing at a 101st colony erases the oldest visit, with no notice. A half-typed word is never saved.
- A tab that still runs the page from before words could be spent at a verdict ignores those words. It can show a question that has been replaced, and an answer that's right there is wrong after a reload.
- In that older page, a frozen tab or two tabs at once could save a word during a verdict. Such a word now counts, so a rare older save can lose a mark.
- A screen reader gets the written word's mark only from the verdict's heading.
- A contrast theme hides the dots on untried sounds, and the tint on picked signs. A tracing is black there, so only its dashes say that it's yours.
- While you assemble a word, a swipe on the sand draws and doesn't scroll. There's no undo, but a tap rubs a stroke out.
- The sand and the desk stay in sight beside the notebook only in a window at least 576 pixels high, or 864 with 24-pixel type.
- The notice of a mistyped address can hide a control if the tracing paper is in use, or if the type is large and the window short. It also overlaps the phone's bar at the very end of the page.
- The panel under a theory's tabs takes the focus, and may be taller than a short window.
- No test checks where Tab leaves that panel, the label of a pressed "Unknown" in a contrast theme, or that the caption clears the signs with large type. None looks at the scenery, the queen or the petals, and painted letters are told apart only by their outlines.

## The code

The program is in site/src. site/style.css has the shared styles, and site/sticky.css has everything that stays in sight while the page scrolls.

| Job | Files |
|-|-|
| The rules | sounds, strokes, signs, grid, vowels, script, exam, visit, mistyped |
| The player's theory | theory, trials, assessment |
| Inventing a script | colony, bodies, habits |
| Where ants and fingers go | vector, layout, swarm, scene, drafting |
| The canvas | sand, show, ground, insects |
| The state | game, journal |
| The views | app, and the rest |
| The tests' helpers | player, ruler, examinee, theorist, wood_seven |

A saved visit is a list of moves, which is replayed. So a change to how scripts or exams are generated changes saved visits and shared addresses too. addresses.tests is there to notice, and its answers are never to be recorded again. The gate doesn't run slow/every_colony.stet, so run that after touching the generator.

Some logic is written twice on purpose, so that one slip can't change both copies. Keep each spec function apart from the code that it checks, and likewise the reader in solution.tests, the linguist in exam.tests and the geometry in ruler.tests.

The page uses Stet's look, dialogs, icons, tabs and toasts. It leaves out these parts:

- The charts don't use extra/data_table, since each is a fixed grid of pictures with nothing to sort, which has to stay a grid on a phone.
- Verdicts and hints aren't toasts or tooltips, since they should stay beside the signs while those are studied.
- Turns and marks are radio buttons and not a menu, so that all their pictures show at once.
- The stages aren't tabs, since they come in a fixed order. Nor are the notebook and the theory, which are studied together.
- There are no shortcuts, since the keys are for typing words.

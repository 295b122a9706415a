# The Ants Take Dictation

A colony of ants spells any word that you give it, in a script that's generated for that colony. You get five or six words to work out how it writes, and then the queen sets an exam.

It's a web page written in Stet, whose pages are experimental. It has only been tried in Chromium.

    stet run --watch    # serves it at http://127.0.0.1:8080, and needs Node 22.15 or later
    stet test           # the page tests need Chromium
    stet test --scripts # also runs test/, which drives Chromium from Node
    stet prove
    stet run slow/every_colony.stet    # tries every address, in about four minutes
    stet release        # writes the site to site/dist

## How to play

1. **Dictate** words of up to four syllables, made from *p t k m n s* and *a i o u*. Each consonant has a shape. A vowel may turn it, flip it, add a mark to it, or vanish at the end of a word.
2. **Compare** the signs in your notebook. Pick one to trace it, pick another to lay it over, and turn the tracing until they match.
3. **Keep a theory** of the script, if you like, and see which words fit it.
4. **Sit the exam.** Read three new words, and assemble a fourth by tracing strokes in the sand, or by picking them as buttons. The words may have sounds that you never tried. You get one try at each, and three right is a pass. Leftover words can be spent between questions.

A verdict paints each syllable under its sign, with a vowel that vanished in parentheses, as in “k(a)”. It repeats a wrong reading in letters only. Afterward the result lists each wrong answer beside the word that was set, with the signs of both. You're shown the whole script too, and the ants spell whatever you like. There are four species, each harder than the last. A colony's address, such as `/?colony=wood-7`, gives a friend the same script.

In a colony's code, capitals don't matter, and any characters at its end that are neither letters nor digits are ignored, so `Wood-7).` is corrected to `wood-7`. The number is read as a number, so `wood-07` is too. No other guess is made. Any other code, such as `wod-7` or `wood-7x`, leads to the last colony played, or to a new one, with a notice that quotes up to 40 of its characters. That stays until you dismiss it, reload or go to another colony.

The browser remembers your words, answers and theory at the last hundred colonies, and lists the last eight. It keeps a word that's half assembled too, but not one that's half typed. If two tabs save within a few milliseconds of each other, one move or one change to a theory can be lost.

### Leftover words

The verdict on each of the three readings says how many words you have left, and takes dictation until there are none. Nothing is dictated while a question waits, or at the written word's verdict.

- **The terms** are those before the exam. Each word costs one, joins the dictated words, and has no letters painted under it. One that the notebook lists is only shown again, for nothing, and that includes an exam word that has had its verdict. Any other reading costs a word, whether it was wrong or right.
- **If you hit on an exam word that's still to come,** or one that's spelled like it, the ants spell it like any other. The queen then sets a new word for that one question, and doesn't tell you, so exam words stay new and a guess gives nothing away.
- **The sand** shows any word that you pick in the notebook at those verdicts. Only the word that was just marked has its letters painted, and it's the one that a verdict or a reload begins with. While another is there the queen steps out, and the verdict speaks of "your exam answer" and "the exam word".

### Your theory

Each visit has a panel, "Your theory", with the same choices at every colony. No guess is refused, even if it makes two signs alike.

- **Shapes.** Trace a sign, turn it as you like, and give it to a consonant or to the silent shape. It's copied as it lies, without its marks.
- **Vowels.** Each has an effect, which is a turn and then a mark. Choosing just one of those for an unknown effect leaves the other as none. A vowel can be split, with one effect for *p*, *t* and *k* and another for the rest and the silent shape. Both halves begin with the effect that it had. Joined again, it keeps the effect for *p*, *t* and *k*, or the other if that one's unknown.
- **Words.** Say which last vowels vanish after a consonant, and which way words run. At first none vanishes, and they run from left to right.

Shapes and effects begin unknown, and can be made unknown again. Your chart has the 34 cells of the final one, so the silent shape shows in it only with a vowel. A cell is blank if its shape or its effect is unknown. Your signs are violet, with dashed shapes, on the tracing paper too (but see "Windows, type and colors"). Picking one never lights up a sign of the ants', nor the other way round, since that would read an exam word for you.

The theory spells the colony's name, each dictated word, and each exam word that has had its verdict. A word **clashes** if a sign that the theory can make differs from the ants' sign in that place, **fits** if it makes every sign and none differs, and is otherwise **open**. The panel counts them. Unless your chart is blank, the notebook says which each word is, and shows your sign beneath each one that clashes.

You may change the theory all through the exam, up to pressing "See your result". A change counts as playing at that colony. With the result the theory is fixed, and marked by its signs: you're told how many cells were right, wrong and blank, and whether your direction and vanishing vowels were right, and each wrong sign is shown with the true one. If your chart is blank, the panel goes and the result says nothing of it. The exam's score is unaffected.

In a wide window the theory lies beside the notebook, and in a narrower one beneath it. On a phone, a bar along the bottom leads to the question, the notebook or the theory.

### Windows, type and colors

- **In any window from 320 high,** the desk comes straight after the sand as you scroll, and a control that Tab reaches is wholly in view. Beside the notebook, the sand and the desk stay in sight if the window is at least 576 high, or 864 with 24-pixel type. If they don't both fit, the top of the sand scrolls away first.
- **From 360 wide, with type up to 24 pixels,** every sign lies whole on its paper, and the page doesn't scroll sideways. A word's signs stay on one line, in order, and go beneath the word if there's no room beside it.
- **In a dark or light contrast theme,** every inked sign has at least 4.5 to 1 against what it lies on, and guide lines are fainter than strokes. The ants' signs take the color of the text, and yours are still violet and dashed. The tracing paper stays white and a tracing is black, so there only its dashes say that it's yours.
- **A pinch on a draft zooms the page.** From the moment that a second finger touches the page until all have lifted, nothing is drawn or rubbed out. Earlier strokes stay. One finger traces and taps, so a swipe there draws and doesn't scroll.
- **If the browser restarts its graphics,** the sand is back within a few seconds, and nothing is lost.

The notice of a mistyped address can still hide a control until it's dismissed, if the tracing paper is in use or the type is large and the window short, and it overlaps the phone's bar at the very end of the page. The panel under a theory's tabs takes the focus too, and may be taller than a short window.

## The rules that it keeps

A *move* is dictating a word, beginning the exam, answering, or going on from a verdict. A *draft* is the fourth answer while it's being assembled.

The proofs are about the game's rules, and not about the page. These gaps apply to every rule below.
- **The page is only tested.** That covers how it reads typed letters, what it passes to the rules, and all that it shows.
- **Rebuilding a visit is only tested.** After each move or reload, the page works out your words, questions and marks afresh from the saved moves.
- **No proof says that the code finishes,** or that it never stops with an error.
- **Saved work can be lost** if two tabs save at once, or if the browser is killed within a minute of the save.
- **Versions can disagree.** A tab that still runs the page from before leftover words can show a question that has been replaced, and an answer that's right there is wrong after a reload. A rare older save can lose a mark in the same way (see "The code").

**The same sounds always give the same signs.**
- Proved: a word has one sign for each syllable, taken from the script's chart and laid out in its direction. A visit has its colony's script, and no move changes that.
- Only tested: that an address always gives the same script, name and exam. The tests compare a hundred colonies of each species with the first version's, and one of each on the page itself. slow/every_colony.stet compares all 399,996 scripts and names.

**Different sounds never share a sign by accident.**
- Proved: no two syllables have the same set of strokes, and each has at least one stroke. Two different words are spelled alike exactly when all that differs is a last vowel, after a consonant, which that script lets vanish.
- Checked at run time: those proofs hold because each script is checked as it's generated. If one failed, the page would stop with an error and not use it.
- Only tested: that every address gets a script that passes, which slow/every_colony.stet tries. So is that different sets of strokes look different, and that every stroke is in view whatever the window's shape.

**Exam words are new.**
- Proved: no exam word is the colony's name or a dictated word, or is spelled like another exam word. Until it has been answered, it isn't spelled like the name or a dictated word either.
- Proved: before the exam, the word for the sand is always one from the notebook. At a verdict, it never looks like an exam word still to come.
- Only tested: that the queen favors syllables that you haven't seen, and that nothing else gives a word or the script away too soon. So is that the third word ends in a vanishing vowel if the script has one, even when it replaces another.

**Until the exam is over, giving a wrong reading doesn't get it spelled, and no verdict depends on the words still to come.** You can still spend a word on that reading, and it may happen to be a later question.
- Proved: the list of wrong answers is empty until the result. Then it has just the answers that lost their marks, in order. Each comes with the word that was set and the signs of both, which always differ.
- Only tested: what a verdict says and shows, and that before the result nothing on the page depends on which wrong reading was given, apart from its letters.

**Before the result you get no more than the colony's five or six words, and none while a question waits.**
- Proved: no more words are taken than the colony allows. One is taken exactly when you have one left, the notebook doesn't list it, and it's before the exam or at the verdict on a reading. So the exam words still to come have no say in that.
- Proved: at such a verdict, the word for the sand is the one that you asked for if the notebook lists it, and otherwise the one that was just marked.
- Only tested: which species allows five and which six, the count of words left, and that the page looks no different if you hit on an exam word still to come. So is that tabs share the words, even one that was frozen.

**Dictating never changes a question that you've seen, an answer, a mark or your theory.**
- Proved: a question stays as it is while it waits, and once it has been answered. One that's still to come is replaced only when a dictated word is spelled like it. Answers, marks and the theory are under "What's done stays done".

**The examiner accepts every reading that the script allows.**
- Proved: a reading gets its mark exactly when it's spelled as that question's word is, and a written word exactly when it has the right signs in order. While a question waits, its word is the word for the sand. The score counts those marks, and a pass is a finished exam with three or more.
- Proved: a word's list of readings has every right one and no other. No right reading has more than four syllables, and the word to be written has exactly two signs.
- Only tested: that the form lets you enter those answers.

**What's done stays done.**
- Proved: no move changes an earlier dictated word, an answer or its mark. A move that's allowed is recorded as you gave it. Dictating leaves you where you are, and the other moves lead on by one step. A move that isn't allowed does nothing.
- Proved: saving a move adds it to its own colony's moves, and leaves your theory as it was. The 99 latest other visits stay as they were, and an older one is forgotten only when a hundred are saved. Changing a draft alters no move, no theory, and no other colony's draft.
- Checked by the compiler: only the code for a move, a draft or a theory writes to the browser's storage.
- Only tested: that a draft is kept, and that a save from the first version still reads the same. So are several tabs: one that has fallen behind catches up at its next move, and drops that move if it was meant for an earlier step.

**Until the exam is over, your theory tells you nothing that your notebook doesn't.**
- Proved: it's tried on just the colony's name, the dictated words and the answered exam words, none of which looks like an exam word still to come. What it finds depends on those words and their signs, and on nothing else in the script or the exam. It isn't marked before the result.
- Proved: a cell is blank exactly when its shape or effect is unknown. A word clashes, fits or is open just as defined above, and the signs that are listed for a clash are those in your chart.
- Only tested: that each sign in your chart is the one that its shape and effect make, and that picking one of your signs lights up none of the ants', nor the other way round.

**Every colony's true rules can be entered, and then every word fits and all 34 cells are right.**
- Proved: a theory with the true chart, direction and vanishing vowels fits every word, and has 34 cells right. For any theory, the result counts the right, wrong and blank cells by their signs, lists each wrong one with the true sign, and judges the direction and the vanishing vowels. A blank chart isn't marked.
- Only tested: that the true chart can be entered from signs that a player can trace, which is tried at random colonies and on the page at wood-7.

**Changing your theory never changes your words left, questions, answers, marks or draft.**
- Proved: a change sets its own entry and no other. It leaves that visit's moves and draft as they were, and the 99 latest other visits too. Before the result it's never refused, and after that it does nothing.
- Only tested: that a shape loses its marks, and which effect a vowel keeps when it's split or joined. So is that a theory is saved, that an older save has an empty one, and that tabs keep each other's entries, even one that was frozen.

**An address with a code opens the colony that it names, or says that it didn't.**
- Proved: there's a notice to show exactly when the code isn't empty and isn't read as the colony that was opened.
- Only tested: how a code is read, what the notice says, and that it's in view and marked as an alert. No real screen reader has been tried.

**The rules and hints that are shown are true.** This is only tested. A reader who follows the sentences has to arrive at the whole chart, whatever a hint says without "may" has to hold for each colony, and a linguist has to predict the exam's signs from five dictated words.

**The sand shows only the present word or draft, you can make out every sign and see the control that you're about to use, and two fingers never change your draft.** None of this is proved. Each fix for it has a test, but plain `stet test` reaches only the desk in five windows and two fingers on a draft. A page test can't force colors, restart the graphics, enlarge the type or see a zoom, so those are left to the scripts in test/, which the gate runs.

| Script | What it checks, at wood-7 |
|-|-|
| contrast | Each sign's pixels against those beneath it, through a visit and in the dialogs, in Chromium's own dark and light contrast themes |
| graphics | That the sand has the same pixels after the graphics process is crashed as it has without that |
| reach, reach_large_type | The desk's place, and Tab in both directions, in twelve windows by mouse and by touch, in nine with large type, and in four with a notice showing |
| fingers | That a pinch zooms, and that random touches of up to three fingers leave the draft alone |
| large_type | That the page and every sign fit after each move of a visit, at ten pairs of width and type size |

No test reaches a real phone, a real GPU, or a contrast theme with colors of its own. Nor does one check the label of a pressed "Unknown" in a contrast theme, that the caption clears the signs with large type, or where Tab leaves the panel under a theory's tabs.

The page tests play whole visits, and read words of one to four signs back from the canvas's pixels, on a wide screen and on a phone. They check that a draft leaves a finger room to scroll, in windows of many shapes. They find each syllable under its own marked sign, in both directions, by whether its letters rise or hang below the line. Which letters those are is checked only through the canvas's label. They play the theory by pointer and by keyboard, and check that its counts stay in view in windows of five shapes. The scenery, the queen and the petals aren't checked at all.

## The code

It's all in site/src, apart from the scripts in test/ and slow/.

| | |
|-|-|
| The rules | sounds, strokes, signs, script, exam, visit, mistyped |
| The player's theory | theory, trials, assessment |
| Inventing a script | colony, bodies, habits |
| Where ants and fingers go | vector, layout, swarm, scene, drafting |
| The canvas | sand, show, ground, insects |
| The state | game, journal |
| The views | app, and the rest |

A saved visit is a list of moves, which is replayed, any draft of its last answer, and a theory. So a change to how scripts or exams are generated changes saved visits and shared addresses too. addresses.tests is there to notice, and its answers aren't to be recorded again. The gate doesn't run slow/every_colony.stet, so run that after touching the generator.

A leftover word is saved as any dictated word is, so that a tab with an older page can still read the journal, though it ignores those words. That has one cost. In the first version a frozen tab could save a word during a verdict, as could two tabs that saved at once. Such a word used to be ignored, and now counts as a leftover one.

The page uses Stet's look, dialogs and icons, tabs for a theory's entries, and a toast for a mistyped address. It leaves out these parts:
- extra/data_table, since each chart is a fixed grid of pictures with headings on both sides. It has nothing to sort, and has to stay a grid on a phone. The wrong answers and a theory's wrong signs are plain lists of pictures.
- Toasts and tooltips for verdicts and hints, since those should stay beside the signs while they're studied.
- The menus' select for turns and marks. Radio buttons show all the pictures at once, cover nothing, and let the arrow keys try each in turn.
- Tabs for the stages, which come in a fixed order, and for the notebook and the theory, which are studied together.
- Shortcuts, since the keys are for typing words.

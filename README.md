# The Ants Take Dictation

A colony of ants spells any word that you give it, in a script that's generated for that colony. You get five or six words to work out how it writes, and then the queen sets an exam.

It's a web page written in Stet, whose pages are experimental. It has only been tried in Chromium.

    stet run --watch    # serves it at http://127.0.0.1:8080, and needs Node 22.15 or later
    stet test           # the page tests need Chromium
    stet prove
    stet release        # writes the site to site/dist

## How to play

1. **Dictate** words of up to four syllables, made from *p t k m n s* and *a i o u*. Each consonant has a shape. A vowel may turn it, flip it, add a mark to it, or vanish at the end of a word.
2. **Compare** the signs in your notebook. Pick one to trace it, pick another to lay it over, and turn the tracing until they match.
3. **Sit the exam.** Read three new words, and assemble a fourth by tracing strokes in the sand, or by picking them as buttons. You get one try at each, and three right is a pass.

Afterward you're shown the whole script, and the ants spell whatever you like. There are four species, each harder than the last. A colony's address, such as `/?colony=wood-7`, gives a friend the same script.

The browser remembers your words and answers at the last hundred colonies, and lists the last eight. A word that's half typed or half assembled is lost at a reload.

## The rules that it keeps

**The same sounds always give the same signs.** Spelling is a pure function of the script and the sounds, and it's proved that no move changes a visit's script. That an address always gives the same script is only tested.

**Different sounds never share a sign by accident.** It's proved that:
- no two syllables of a script have the same set of strokes;
- two words are spelled alike only if all that differs is a last vowel, after a consonant, which that script lets vanish.

The first holds because each generated script is checked, and the page would panic sooner than use one that failed. That the generator ends, and that its scripts pass, is only tested. So is that different sets of strokes look different.

**Exam words are new.** It's proved that, whatever moves are made, no exam word is the colony's name or a dictated word, or is spelled like one of those or like another exam word. That the search for such words ends, and that it favors unseen syllables, is only tested.

**The examiner accepts every reading that the script allows.** It's proved that her marking passes a reading exactly when it's spelled as the exam word is, and passes a written word exactly when it has the right signs in order. It's also proved that the list of readings for a word has all of those and no others. That the page shows each word, marks each answer against it and adds up the score is only tested.

Nothing about the page itself is proved. Its tests play whole visits, use two tabs at once, and read signs back from the canvas's pixels. Another test plays a linguist, who has to predict the exam's signs from five dictated words.

## The code

It's all in site/src.

| | |
|-|-|
| The rules | sounds, strokes, signs, script, exam, visit |
| Inventing a script | colony, bodies, habits |
| Where ants and fingers go | vector, layout, swarm, scene, drafting |
| The canvas | sand, show, ground, insects |
| The state | game, journal |
| The views | app, and the rest |

A saved visit is a list of moves, which is replayed. So a change to how scripts or exams are generated changes saved visits and shared addresses too. The page tests spell out two colonies by hand, and would notice most such changes.

The page uses Stet's look, dialogs and icons. It leaves out these parts:
- extra/data_table, since the script's chart is a fixed grid of pictures with headings on both sides. It has nothing to sort, and has to stay a grid on a phone.
- Toasts and tooltips, since verdicts and hints should stay in sight while they're studied.
- Tabs and shortcuts, since the stages come in a fixed order and the keys are for typing words.

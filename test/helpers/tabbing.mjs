// Plays a visit in one window after another, and tabs through the page at three of its stages.
import assert from "node:assert/strict"
import { openColony } from "./chromium.mjs"
import { answer, assembleSpokes, pickSign, sitExam } from "./player.mjs"

// Runs in the page. Names the control that has the focus, if any of it is hidden.
function hiddenControl() {
  const control = document.querySelector("button:focus, input:focus")
  if (!control) return null
  const box = control.getBoundingClientRect()
  const isSeen = [box.top + 1, box.bottom - 1].every(y => {
    const front = document.elementFromPoint(box.x + box.width / 2, y)
    return front && (control.contains(front) || front.contains(control))
  })

  const isWhole = isSeen && box.left >= 0 && box.right <= document.documentElement.clientWidth
  return isWhole ? null : control.ariaLabel ?? control.closest("label, button").textContent
}

// Goes from the first control in <main> to the last, and then back again.
export async function hiddenOnTheWay(tab) {
  await tab.run(() => document.querySelector(".masthead button:last-child").focus())
  const hidden = []
  const press = async modifiers => {
    const key = { type: "rawKeyDown", key: "Tab", windowsVirtualKeyCode: 9, modifiers }
    await tab.send("Input.dispatchKeyEvent", key)
    hidden.push(await tab.run(hiddenControl))
  }

  const isAtEnd = () => {
    const last = [...document.querySelectorAll("main :is(button, :checked)")].at(-1)
    return document.activeElement == last
  }

  const shift = 8
  let presses = 0
  for (; !await tab.run(isAtEnd); presses++) {
    assert.ok(presses < 200, "Tab never gets to the last control")
    await press(0)
  }

  for (; presses > 0; presses--) await press(shift)
  return hidden.filter(it => it)
}

// Runs in the page. Scrolls just far enough to show the desk's end, if it moves with the page.
function deskFollowsSand() {
  const overhang = () => document.querySelector(".desk").getBoundingClientRect().bottom - innerHeight
  scrollTo(0, 0)
  scrollTo(0, overhang())
  return overhang() < 1
}

// Returns what's out of reach at each stage of a visit.
async function playThrough(tab) {
  const faults = []
  const check = async stage => {
    if (!await tab.run(deskFollowsSand)) faults.push(`${stage}: the desk is held back`)
    const hidden = await hiddenOnTheWay(tab)
    if (hidden.length > 0) faults.push(`${stage}: ${hidden.length} hidden, from ${hidden[0]}`)
  }

  await tab.stopDrawing()
  await pickSign(tab, 1)
  await tab.click("Give the tracing to n")
  await pickSign(tab, 2)
  await sitExam(tab)
  await answer(tab, "pa")
  await check("a verdict")

  // The desk and the theory are now at their tallest.
  await tab.click("Vowel a")
  await tab.click("hangs a ring beneath")
  await tab.click("Split a into two effects")
  for (let question = 1; question < 3; question++) {
    await tab.click("Next word")
    await answer(tab, "pa")
  }

  await tab.click("Next word")
  await tab.click("Strokes as buttons")
  await assembleSpokes(tab)
  await check("the stroke buttons")
  await tab.click("Hand it in")
  await tab.click("See your result")
  await check("the result")
  return faults
}

export async function tryWindows(test, device, sizes) {
  const tab = await openColony(test, { width: 1280, height: 800 })
  for (const [width, height] of sizes) {
    await tab.startOver({ ...device, width, height })
    await test.test(`${width} by ${height}`, async () => assert.deepEqual(await playThrough(tab), []))
  }
}

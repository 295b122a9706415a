// The moves that the scripts share.

export async function sitExam(tab) {
  await tab.click("Sit the exam")
  await tab.click("Begin")
}

export async function answer(tab, reading) {
  await tab.type("Your reading", reading)
  await tab.click("Answer")
}

// Picks one of the ants' signs of the colony's name, counting from the left.
export function pickSign(tab, position) {
  return tab.click(null, `.dictated li:first-child .signs > :nth-child(${position})`)
}

// The trays have to be showing.
export async function assembleSpokes(tab) {
  await tab.click("top spoke", "[aria-label='Left sign'] button")
  await tab.click("top spoke", "[aria-label='Right sign'] button")
}

// Sits the exam with nothing dictated, and goes as far as the word that has to be written.
export async function readAll(tab, reading) {
  await sitExam(tab)
  for (let question = 0; question < 3; question++) {
    await answer(tab, reading)
    await tab.click("Next word")
  }
}

// How much of the sand a draft has in view, in units. The signs' middles are at -1.4 and 1.4.
const draftSize = { width: 6, height: 5.7 }

// Where a point of the draft is in the window.
export async function onDraft(tab, x, y) {
  const middle = await tab.find("canvas")
  const zoom = await tab.run(({ width, height }) => {
    const canvas = document.querySelector("canvas")
    return Math.min(canvas.clientWidth / width, canvas.clientHeight / height)
  }, draftSize)

  return { x: middle.x + x * zoom, y: middle.y + y * zoom }
}

export function drafted(tab) {
  return tab.run(() => document.querySelector("canvas").ariaLabel.replace("Ants forming signs: ", ""))
}

// The moves that the scripts share.

export async function sitExam(tab) {
  await tab.click("Sit the exam")
  await tab.click("Begin")
}

export async function answer(tab, reading) {
  await tab.type("Your reading", reading)
  await tab.click("Answer")
}

// Picks one of the ants' signs of the colony's name, counting from the left.
export function pickSign(tab, position) {
  return tab.click(null, `.dictated li:first-child .signs > :nth-child(${position})`)
}

// The trays have to be showing.
export async function assembleSpokes(tab) {
  await tab.click("top spoke", "[aria-label='Left sign'] button")
  await tab.click("top spoke", "[aria-label='Right sign'] button")
}

#!/usr/bin/env node
// Measures where Chromium draws each letter, since a scene only knows the order they were typed in.
import assert from "node:assert"
import { browserOf, joined, settled, startServer, within } from "./chromium.mjs"

// Runs in the page. Gives each match's characters as they're drawn, from left to right.
function drawn(selector) {
  return [...document.querySelectorAll(selector)].map(line => {
    line.style.whiteSpace = "nowrap"
    const letters = [], range = new Range(), texts = document.createTreeWalker(line, NodeFilter.SHOW_TEXT)
    while (texts.nextNode()) {
      for (const { 0: letter, index } of texts.currentNode.data.matchAll(/[^\p{C}\p{Zp}]/gu)) {
        range.setStart(texts.currentNode, index)
        range.setEnd(texts.currentNode, index + letter.length)
        const { x, width } = range.getBoundingClientRect()
        if (width > 0) letters.push({ letter, x })
      }
    }

    return letters.sort((one, other) => one.x - other.x).map(it => it.letter).join("")
  })
}

const backwards = text => [...text].reverse().join("")

await startServer()
const [arabic, hebrew] = ["محمد", "דנה"]
const players = await Promise.all(["Ann", arabic, hebrew, "Bo\u202e"].map(joined))
const village = await settled(players)
const { id } = village
for (const [place, text] of ["6 ft in my valley", "2 or 3, I think", "I have 12 ft of stilts"].entries()) {
  await players[place + 1].call("talk/say", { id, text })
}

// Ann builds only stilts, and the others add a room each. One flood in 86 is too high for them.
let board
do {
  await village.start("slow")
  while ((board = await players[0].call("seasons/latest", { id })).turn) {
    const { number: turn, seat, round } = board.turn
    await players[seat].call("seasons/build", { id, number: board.number, turn, rooms: seat > 0 && round == 1 ? 1 : 0 })
  }
} while (board.aftermath.height >= 22)
await village.start("slow")

const tab = await browserOf(players[0]).openTab(village.path)
await within(10, "the last flood is shown", () => tab.run(() => !!document.querySelector(".last-flood a")))
assert.deepEqual(await tab.run(drawn, ".remarks li"), [
  `${backwards(arabic)} 6 ft in my valley`,
  `${backwards(hebrew)} 2 or 3, I think`,
  "Bo I have 12 ft of stilts",
])
assert.deepEqual(await tab.run(drawn, ".last-flood"), [
  `Season ${board.number}'s flood was ${board.aftermath.height} feet, and ${backwards(arabic)}, ${backwards(hebrew)} and Bo won. You scored 1.`,
])

// These try to get out of whatever is put round a name, or to take its end for their own.
const escapes = ["\u2069\u202e", "\u2069\u2069א", "\u2067", "\u2067\u2068\u202e", "\u202c\u202e", "\u202b".repeat(98),
  "\u2067".repeat(98), "\u200f", "\u0661", ...[..."\n\r\x1c\x85\u2028\u2029"].map(end => `א${end}\u202e`)]
const { invitation } = await players[0].call("villages/show", { id })
for (const escape of escapes) {
  const visitor = await joined(`Cy${escape}`)
  await visitor.call("invitations/accept", { code: invitation })
  await visitor.call("talk/say", { id, text: "2 or 3, I think." })
  await visitor.call("villages/leave", { id })
}

await within(10, "all the talk is shown", async () => (await tab.run(drawn, ".remarks li")).length == 3 + escapes.length)
for (const [place, line] of (await tab.run(drawn, ".remarks li")).slice(3).entries()) {
  assert.match(line, /^Cy.* 2 or 3, I think\.$/s, `after ${encodeURI(escapes[place])}: ${line}`)
}

process.exit(0)

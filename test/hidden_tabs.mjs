#!/usr/bin/env node
// A hidden tab's title says "Your turn!" within 10 seconds of the turn's start, and stops as
// promptly, in a Chromium that has slowed the tab's timers to once a minute.
//
// Chromium is told to slow them after a second. Given a number of seconds, this leaves it as it is,
// and hides the tabs for that long.
import assert from "node:assert"
import { setTimeout as sleep } from "node:timers/promises"
import { browserOf, joined, settled, startServer, within } from "./chromium.mjs"

const hiddenFor = process.argv[2]
const flags = hiddenFor ? [] : ["--enable-features=IntensiveWakeUpThrottling:grace_period_seconds/1"]

await startServer()
const [ann, bo, cy] = await Promise.all(["Ann", "Bo", "Cy"].map(joined))
const fresh = await settled([ann, bo, cy])

// Here a season is running, which Cy opens, so the game's countdown ticks as well.
const older = await settled([ann, cy, bo])
await older.start("slow")
await older.takeTurns(12)
await older.start("slow")

const browser = browserOf(bo, flags)
const tabs = [await browser.openTab(fresh.path)]
for (const screen of ["", "/almanac", "/seasons/1"]) tabs.push(await browser.openTab(older.path + screen))

// A tab whose own timer shows whether Chromium has slowed it.
const control = await browser.openTab("/")
await control.run(() => setInterval(() => (window.ticks = (window.ticks ?? 0) + 1), 10))
await browser.openTab("/")
await sleep((hiddenFor ?? 15) * 1000)
await control.run(() => (window.ticks = 0))

function titlesSay(isMyTurn, group) {
  return Promise.all(group.map(tab => within(10, `${tab.path} says "Your turn!": ${isMyTurn}`,
    async () => isMyTurn == await tab.run(() => document.title == "Your turn!"))))
}

await titlesSay(false, tabs)
await fresh.start("brisk")
await fresh.takeTurns(1)
const timeIsUp = sleep(30_000)
await older.takeTurns(1)
await titlesSay(true, tabs)
await older.takeTurns(1)
await titlesSay(false, tabs.slice(1))
await timeIsUp
await titlesSay(false, tabs)

for (const tab of tabs) assert(await tab.run(() => document.hidden), `${tab.path} wasn't hidden`)
assert(await control.run(() => window.ticks) <= 2, "Chromium didn't slow its hidden tabs")
process.exit(0)

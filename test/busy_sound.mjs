#!/usr/bin/env node
// Checks that the built page never asks the browser for more sound than it can make.
import assert from "node:assert/strict"
import { readFile } from "node:fs/promises"
import { setTimeout as sleep } from "node:timers/promises"
import { withTab } from "./support/chromium.mjs"

// Chromium kept up with about 400 sine waves at once on a desktop, and fell behind with 800.
const mostWaves = 250

const visitors = 12
const gong = 3

// Each visitor has a wall of their own, and rings a chime on every beat, at 400 beats a minute.
// song_code.stet describes the bytes.
function busiestSong(material) {
  const gaps = Array.from({ length: visitors }, (_, i) => 19 * (i % 6) + (i < 6 ? 0 : 4))
  const walls = gaps.flatMap((gap, pitch) => [gap, ...Array(2).fill(1 + 15 * material + pitch)])
  const bytes = [1, 0, 1, 144, visitors, visitors, ...walls, ...gaps.map(gap => 2 * gap)]
  return Buffer.from(bytes).toString("base64url")
}

// A wave's last tenth of a second doesn't count, which leaves time to fade out one that's cut short.
function mostAtOnce(waves) {
  const soundingAt = time => waves.filter(wave => wave.start <= time && time < wave.stop - 0.1)
  return Math.max(...waves.map(wave => soundingAt(wave.start).length))
}

async function aBusyMazeRingsOnlySoManyWaves(tab) {
  await sleep(3000)
  const most = mostAtOnce(await tab.evaluate("ear.waves()"))
  assert(most <= mostWaves, `${most} waves sound at once`)
}

async function noNotesPileUpDuringAnInterruption(tab) {
  await tab.evaluate("ear.interrupt()")
  const before = await tab.evaluate("ear.waves().length")
  await sleep(1000)
  const piled = await tab.evaluate("ear.waves().length") - before
  assert.equal(piled, 0, `${piled} waves are waiting to sound together`)
}

const ear = await readFile(new URL("support/ear.js", import.meta.url), "utf8")
await withTab(`/#${busiestSong(gong)}`, ear, async tab => {
  await tab.press("Play")
  await aBusyMazeRingsOnlySoManyWaves(tab)
  await noNotesPileUpDuringAnInterruption(tab)
})

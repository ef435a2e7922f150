#!/usr/bin/env node
// Checks that the built page never asks the browser for more sound than it can make.
import assert from "node:assert/strict"
import { readFile } from "node:fs/promises"
import { setTimeout as sleep } from "node:timers/promises"
import { withTab } from "./support/chromium.mjs"

// Chromium kept up with about 400 sine waves at once on a desktop, and fell behind with 800.
const mostWaves = 250

const visitors = 12
const materials = ["bronze", "glass", "wood", "gong", "drum"]

// Each visitor has a wall of their own, and rings a chime on every beat, at 400 beats a minute.
// song_code.stet describes the bytes.
function busiestSong(material) {
  const gaps = Array.from({ length: visitors }, (_, i) => 19 * (i % 6) + (i < 6 ? 0 : 4))
  const walls = gaps.flatMap((gap, pitch) => [gap, ...Array(2).fill(1 + 15 * material + pitch)])
  const bytes = [1, 0, 1, 144, visitors, visitors, ...walls, ...gaps.map(gap => 2 * gap)]
  return Buffer.from(bytes).toString("base64url")
}

// A wave's last tenth of a second doesn't count, which leaves time to fade out one that's cut short.
function mostAtOnce(waves) {
  const soundingAt = time => waves.filter(wave => wave.start <= time && time < wave.stop - 0.1)
  return Math.max(...waves.map(wave => soundingAt(wave.start).length))
}

// Gives all the waves so far, once this many more beats have been sent.
async function wavesAfter(tab, beats) {
  const beatsIn = waves => new Set(waves.map(wave => wave.batch)).size
  let waves = await tab.evaluate("ear.waves()")
  const goal = beatsIn(waves) + beats
  const deadline = performance.now() + 30_000
  while (beatsIn(waves) < goal) {
    assert(performance.now() < deadline, "the music has stopped")
    await sleep(200)
    waves = await tab.evaluate("ear.waves()")
  }
  return waves
}

async function everyChimeRingsButOnlySoManyAtOnce(tab, material) {
  const waves = await wavesAfter(tab, 20)
  const most = mostAtOnce(waves)
  assert(most <= mostWaves, `${most} waves of ${material} sound at once`)

  // Every material has three or four partials.
  for (const beat of Map.groupBy(waves, wave => wave.batch).values()) {
    assert([3, 4].includes(beat.length / visitors), `a beat of ${material} has ${beat.length} waves`)
  }
}

async function noNotesPileUpDuringAnInterruption(tab) {
  await tab.evaluate("ear.interrupt()")
  const before = await tab.evaluate("ear.waves().length")
  await sleep(1000)
  const piled = await tab.evaluate("ear.waves().length") - before
  assert.equal(piled, 0, `${piled} waves are waiting to sound together`)

  await tab.press("Pause")
  await tab.press("Play")
  await wavesAfter(tab, 5)
}

const ear = await readFile(new URL("support/ear.js", import.meta.url), "utf8")
for (const [number, material] of materials.entries()) {
  await withTab(`/#${busiestSong(number)}`, ear, async tab => {
    await tab.press("Play")
    await everyChimeRingsButOnlySoManyAtOnce(tab, material)
    await noNotesPileUpDuringAnInterruption(tab)
  })
}

#!/usr/bin/env node
// Checks that notes begin in order by the audio's own clock, which can stand still while the page's
// goes on.
import assert from "node:assert/strict"
import { readFile } from "node:fs/promises"
import { withTab } from "./support/chromium.mjs"

// One rising scale, at 60 beats a minute.
const song = "AQAAPAQBAAEIAgIHBAMGBgQFAA"

// When each beat begins, in the order that they were sent.
const starts = `[...new Map(ear.waves().map(wave => [wave.batch, wave.start])).values()]`

// This runs in the page, so that the sound stops while the second note is still to come.
const stopTheSound = `(async () => {
  const sleep = ms => new Promise(resolve => setTimeout(resolve, ms))
  while (${starts}.length < 2) await sleep(5)
  await ear.interrupt()
  await sleep(700)
})()`

const ear = await readFile(new URL("support/ear.js", import.meta.url), "utf8")
await withTab(`/#${song}`, ear, async tab => {
  await tab.press("Play")
  await tab.evaluate(stopTheSound)
  await tab.press("Play one beat")
  await tab.press("Play one beat")

  const times = await tab.evaluate(starts)
  assert(times.length >= 4, `only ${times.length} notes were sent`)
  assert(times.every((time, i) => i === 0 || time > times[i - 1]), `the notes begin at ${times}`)
})

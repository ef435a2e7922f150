#!/usr/bin/env node
// Listens to what the built page sends to the speakers, which a page test can't hear.
import assert from "node:assert/strict"
import { readFile } from "node:fs/promises"
import { withTab } from "./support/chromium.mjs"

// One wall at the far left, with a wooden low A on its front and a high A on its back. A visitor
// walks round it at 60 beats a minute. song_code.stet describes the bytes.
const song = Buffer.from([1, 0, 0, 60, 1, 1, 0, 36, 43, 0]).toString("base64url")

// In hertz. High C is the note that's chosen when the page opens.
const highC = { Bronze: 523.3, Glass: 1046.5, Wood: 261.6, Gong: 130.8, Drum: 130.8 }

// Levels run from 0 to 1, above which the sound distorts.
const audible = 0.04
const silent = 0.001

const peak = samples => samples.reduce((most, sample) => Math.max(most, Math.abs(sample)), 0)

function strength(samples, rate, hertz) {
  const step = 2 * Math.PI * hertz / rate
  const part = wave => samples.reduce((sum, sample, at) => sum + sample * wave(at * step), 0)
  return Math.hypot(part(Math.sin), part(Math.cos))
}

// The frequency of whichever of a piano's 88 keys is strongest.
function pitch(samples, rate) {
  const keys = Array.from({ length: 88 }, (_, key) => 27.5 * 2 ** (key / 12))
  const strengths = keys.map(hertz => strength(samples, rate, hertz))
  return Number(keys[strengths.indexOf(Math.max(...strengths))].toFixed(1))
}

// A note begins where the sound becomes audible after a lull.
function notesIn(samples, rate) {
  const notes = []
  const span = Math.round(0.3 * rate)
  let lastAudible = -Infinity
  for (const [at, sample] of samples.entries()) {
    if (Math.abs(sample) < audible) continue
    if (at - lastAudible > span) {
      notes.push({ time: at / rate, hertz: pitch(samples.slice(at, at + span), rate) })
    }
    lastAudible = at
  }
  return notes
}

async function eachMaterialRingsAtItsPitchAndDiesAway(tab) {
  for (const [material, hertz] of Object.entries(highC)) {
    await tab.press(material)
    const { rate, left, right } = await tab.evaluate("ear.listen(5)")
    for (const samples of [left, right]) {
      const heard = notesIn(samples, rate).map(note => note.hertz)
      assert.deepEqual(heard, [hertz], `${material} sounds [${heard}], and not ${hertz} Hz`)
      assert(peak(samples) < 1, `${material} distorts`)
      assert(peak(samples.slice(-rate / 4)) < silent, `${material} doesn't die away`)
    }
  }
}

async function playWakesTheSoundAndRingsEachChimeOnItsBeat(tab) {
  await tab.evaluate("ear.interrupt()")
  await tab.press("Play")
  const { rate, left, right } = await tab.evaluate("ear.listen(3.7)")
  const notes = notesIn(left, rate)
  assert.deepEqual(notes.map(note => note.hertz), [220, 440, 220])

  // This runs by the real clock, so it only asks for the nearest half of a beat.
  assert.deepEqual(notes.map(note => Math.round(note.time * 2) / 2), [1, 2, 3])
  assert(peak(left) > 1.5 * peak(right), "a chime on the left isn't heard from the left")
}

const ear = await readFile(new URL("support/ear.js", import.meta.url), "utf8")
await withTab(`/#${song}`, ear, async tab => {
  // The recording can't start until the page has opened its output, so this first note is let pass.
  await tab.press("Drum")
  await tab.evaluate("ear.ready().then(() => ear.listen(1))")

  await eachMaterialRingsAtItsPitchAndDiesAway(tab)
  await playWakesTheSoundAndRingsEachChimeOnItsBeat(tab)
})

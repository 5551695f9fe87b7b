#!/usr/bin/env node
// Checks that the keyboard's focus can be seen. Only pixels can tell, and a page test can't read
// them, so this has Stet take pictures and compares each with one in which nothing has the focus.
import { execFileSync } from "node:child_process";
import { readFileSync, rmSync } from "node:fs";
import { inflateSync } from "node:zlib";

// A ring one pixel thick round the smallest control has about this many.
const leastPixels = 170;
const leastContrast = 3;

// Three buttons in the masthead, two in each of seven rows, the alphabet, and six tools.
const stops = 3 + 14 + 26 + 6;

// The page has an outlined initial, a bare row, and a tall gilded initial that's selected.
const steps = `
  tab = open_tab("/?page=4"); tab.set_reduced_motion(true)
  swap(tab, "OTION", "OAST"); paint(tab, "D", 1, 2); paint(tab, "N", 4, 7)
  tab.click(css(".advice")); tab.screenshot("focus-none")
  tab.focus("Calendar"); tab.press("shift+tab")
  for stop in 0..${stops} { tab.screenshot("focus-{stop}"); tab.press("tab") }
`;

// The relative luminance of each pixel of a screenshot, which is a PNG with 8 bits to a channel.
function luminances(name) {
  const file = readFileSync(`tmp/screenshots/${name}.png`);
  const [width, height] = [file.readUInt32BE(16), file.readUInt32BE(20)];
  const channels = file[25] === 6 ? 4 : 3;
  const chunks = [];
  for (let at = 8; at < file.length; at += file.readUInt32BE(at) + 12) {
    if (file.toString("latin1", at + 4, at + 8) !== "IDAT") continue;
    chunks.push(file.subarray(at + 8, at + 8 + file.readUInt32BE(at)));
  }

  const filtered = inflateSync(Buffer.concat(chunks));
  const stride = width * channels;
  const bytes = new Uint8Array(stride * height);
  for (let y = 0; y < height; y++) {
    const filter = filtered[y * (stride + 1)];
    for (let x = 0, at = y * stride; x < stride; x++, at++) {
      const left = x < channels ? 0 : bytes[at - channels];
      const above = y === 0 ? 0 : bytes[at - stride];
      const corner = x < channels || y === 0 ? 0 : bytes[at - stride - channels];
      bytes[at] = filtered[at + y + 1] + predicted(filter, left, above, corner);
    }
  }

  const linear = Array.from({ length: 256 }, (_, level) => (level / 255) ** 2.2);
  return Float32Array.from({ length: width * height }, (_, pixel) => {
    const at = pixel * channels;
    return 0.2126 * linear[bytes[at]] + 0.7152 * linear[bytes[at + 1]] + 0.0722 * linear[bytes[at + 2]];
  });
}

function predicted(filter, left, above, corner) {
  if (filter < 4) return [0, left, above, (left + above) >> 1][filter];
  const error = guess => Math.abs(left + above - corner - guess);
  return [left, above, corner].reduce((best, guess) => (error(guess) < error(best) ? guess : best));
}

const contrast = (one, other) => (Math.max(one, other) + 0.05) / (Math.min(one, other) + 0.05);

// A step that fails mustn't leave an earlier run's picture to be judged.
for (const name of ["none", ...Array(stops).keys()]) {
  rmSync(`tmp/screenshots/focus-${name}.png`, { force: true });
}

const input = steps.trim().split(/\n\s*/).join("; ");
execFileSync("stet", ["eval", "site/src/app.stet"], { input, stdio: ["pipe", "inherit", "inherit"] });

const unfocused = luminances("focus-none");
for (let stop = 0; stop < stops; stop++) {
  const ring = luminances(`focus-${stop}`).filter((it, at) => contrast(it, unfocused[at]) >= leastContrast);
  if (ring.length >= leastPixels) continue;
  console.error(`In tmp/screenshots/focus-${stop}.png, only ${ring.length} pixels show the focus.`);
  process.exitCode = 1;
}

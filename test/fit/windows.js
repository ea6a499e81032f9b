// Sets the page up in a frame, and gives that each size of window in turn.
import { faultsIn } from "./faults.js";

const settings = new URLSearchParams(location.search);
const textSize = Number(settings.get("textSize"));
const isThorough = settings.get("isThorough") === "true";
const frame = document.querySelector("iframe");

// These are common sizes, and each side of the styles' breakpoints.
const widths = [320, 360, 390, 479, 480, 500, 568, 600, 601, 700, 780, 781, 900, 1050, 1051, 1100, 1101, 1366, 2560];
const heights = [270, 320, 454, 480, 481, 600, 601, 640, 700, 780, 781, 860, 861, 1024, 3000];

// The sizes that README.md allows.
const isAllowed = ([width, height]) => height >= 454 || width >= 568 || (width >= 480 && height >= 320);

// The draws are the same on every run.
let seed = textSize;
const draw = (from, to) => from + ((seed = (seed * 48271) % 2147483647) % (to - from));

// Every screen is tried in the smallest windows, and in others that are drawn for it.
function windows() {
  const grid = widths.flatMap((width) => heights.map((height) => [width, height]));
  const between = Array.from({ length: isThorough ? 60 : 8 }, () => [draw(320, 1400), draw(270, 1100)]);
  const smallest = [[320, 454], [320, 481], [320, 861], [360, 640], [480, 320], [500, 700], [568, 270]];
  return [...smallest, ...grid.filter(() => draw(0, isThorough ? 2 : 9) === 0), ...between].filter(isAllowed);
}

// The mornings' titles and tips differ in length.
const otherMornings = isThorough
  ? ["Musical Chairs", "The Long Game", "Seating Plan", "Core Hours", "In the Loop", "Circling Back", "All Hands", "Crossed Wires", "Moving Parts"]
  : ["The Long Game"];

// A screen is a morning, its launches and its plan, and then keys to press or things to click.
// `shows` makes sure that it's the screen that was meant.
const screens = [
  { morning: "First Day", shows: "At this stop" },
  { morning: "Rush Hour", plan: "6E 1E", steps: ["h"], shows: "7 launches in all. At this stop, 4 riders" },
  { morning: "Rush Hour", made: "6E", plan: "1E 3S 6E 1E 8E 8E 8E 8E 8E 8E 8E", steps: ["#entry-3 .entry", "h"], shows: "Try this" },
  { morning: "Rush Hour", made: "6S 1S 3S 6S 1S 8S 8S 8S 8S 8S", shows: "of 16Launches10" },
  { morning: "Rush Hour", plan: "6E", steps: ["#entry-0 .entry", "h"], shows: "in all. At this stop, 1 rider steps out, 2 workers board, 2 find" },
  { morning: "First Day", plan: "7E 4S 8E", steps: ["p"], shows: "The plan is blocked" },
  { morning: "Uphill Struggle", made: "1S", steps: ["3", "p"], shows: "Try anyway" },
  { morning: "First Day", made: "7E", steps: ["4", "b", "l", "8", "b", "l"], shows: "Next: 8 Express." },
  { morning: "First Day", made: "4E 1E", plan: "6S", steps: ["l"], shows: "Everybody made it!" },
  { morning: "Rush Hour", made: "6E 1E 3S 6E 1E 8E", plan: "6E", steps: ["l"], shows: "See all mornings" },
  { morning: "Rush Hour", made: "6E 1E 3S 6E 1E 8E", plan: "6E", steps: ["l", ".result .primary"], shows: "your best 7" },
  { morning: "First Day", steps: ["[aria-label='How to play']"], shows: "Get everybody to work" },
  ...otherMornings.map((morning) => ({ morning, steps: ["h"], shows: "Try this" })),
];

const sleep = (ms) => new Promise((resolve) => setTimeout(resolve, ms));
const load = (src) => new Promise((onload) => Object.assign(frame, { onload, src }));

async function until(what, find) {
  for (let tries = 0; tries < 1000; tries++) {
    const found = find(frame.contentDocument);
    if (found) return found;
    await sleep(20);
  }

  throw new Error(`${what} never showed`);
}

async function show({ morning, made = "", plan = "", steps = [], shows }) {
  const launches = (words) => ({
    [morning]: (words.match(/\d./g) ?? []).map((word) => ({
      strength: Number(word[0]),
      branch: word[1] === "E" ? "express" : "scenic",
    })),
  });
  await load("about:blank"); // The last screen may still be saving.
  localStorage.clear();
  localStorage["office-roller-coaster-progress"] = JSON.stringify({ launches: launches(made), plans: launches(plan) });
  [frame.width, frame.height] = [320, 454];
  await load("/");
  (await until("the page", (page) => page.querySelector("#mornings"))).click();
  (await until(morning, (page) => [...page.querySelectorAll(".morning")].find((button) => button.textContent.includes(morning)))).click();
  await until("the morning", (page) => !page.querySelector("dialog"));
  await sleep(50);
  if (frame.contentWindow.scrollY > 0) throw new Error(`${morning} scrolled the page away from the picture`);
  for (const step of steps) {
    if (step.length > 1) (await until(step, (page) => page.querySelector(step))).click();
    else frame.contentDocument.querySelector("main").dispatchEvent(new frame.contentWindow.KeyboardEvent("keydown", { key: step, bubbles: true }));
    await sleep(step === "l" ? 450 : 0);
  }

  await until(shows, (page) => page.body.textContent.includes(shows));
  for (const animation of frame.contentDocument.getAnimations()) animation.cancel();

  // What's in the picture takes no room of its own, but most of the time.
  for (const layer of frame.contentDocument.querySelector(".scene").children) layer.style.display = "none";
}

// Each fault is reported once, with the first window that has it.
async function findFaults() {
  if (getComputedStyle(document.documentElement).fontSize !== `${textSize}px`) throw new Error("the text size wasn't set");
  if (`${matchMedia("(pointer: coarse)").matches}` !== settings.get("hasTouch")) throw new Error("the pointer wasn't set");
  const found = new Map();
  for (const screen of screens) {
    await show(screen);
    for (const [width, height] of windows()) {
      [frame.width, frame.height] = [width, height];
      frame.getBoundingClientRect();
      for (const fault of faultsIn(frame.contentDocument, textSize)) {
        if (!found.has(fault)) found.set(fault, `${width}×${height}, in ${screen.morning} at "${screen.shows}": ${fault}`);
      }
    }
  }

  return [...found.values()];
}

const faults = await findFaults().catch((error) => [error.stack]);
await fetch("/report", { method: "POST", body: JSON.stringify(faults) });

#!/usr/bin/env node
// Whether the built page fits its window. This is a script because a page test can't set the
// browser's text size, or measure a word. The measuring is done in Chromium, by the files in fit/.
import { spawn } from "node:child_process";
import { once } from "node:events";
import { mkdtempSync, readFileSync, rmSync } from "node:fs";
import { createServer } from "node:http";
import { tmpdir } from "node:os";
import { extname, join } from "node:path";
import { json } from "node:stream/consumers";

const isThorough = process.argv.includes("--thorough");
const textSizes = isThorough ? [9, 12, 14, 16, 17, 18, 19, 20, 22, 24] : [16, 24];
const types = { ".html": "text/html", ".js": "text/javascript", ".css": "text/css" };
const touchScreen = ",primaryPointerType=2,availablePointerTypes=2,primaryHoverType=1,availableHoverTypes=1";

// Serves the site and fit/. The page posts what it found to /report.
function serve(request, response) {
  const path = new URL(request.url, "http://localhost").pathname.replace(/\/$/, "/index.html");
  if (path === "/report") {
    json(request).then((report) => this.emit("report", report));
    return response.end();
  }

  try {
    const body = readFileSync(join(path.startsWith("/fit/") ? import.meta.dirname : process.env.SITE, path));
    response.writeHead(200, { "content-type": types[extname(path)] ?? "image/svg+xml" }).end(body);
  } catch {
    response.writeHead(404).end();
  }
}

async function faultsWith(textSize, hasTouch) {
  const server = createServer(serve).listen(0, "127.0.0.1");
  await once(server, "listening");
  const profile = mkdtempSync(join(tmpdir(), "fit-"));
  const query = new URLSearchParams({ textSize, hasTouch, isThorough });
  const browser = spawn(process.env.CHROME_PATH ?? "chromium", [
    "--headless",
    "--remote-debugging-pipe", // This keeps it open, and only for as long as this script runs.
    "--force-prefers-reduced-motion",
    `--user-data-dir=${profile}`,
    `--blink-settings=defaultFontSize=${textSize}${hasTouch ? touchScreen : ""}`,
    ...(process.env.STET_NO_BROWSER_SANDBOX ? ["--no-sandbox"] : []),
    `http://127.0.0.1:${server.address().port}/fit/?${query}`,
  ], { stdio: ["ignore", "ignore", "ignore", "pipe", "pipe"] });

  const exited = once(browser, "exit");
  const [faults] = await Promise.race([once(server, "report"), exited.then(() => [["Chromium stopped"]])]);
  browser.stdio[3].end();
  await exited;
  server.close();
  rmSync(profile, { recursive: true, force: true, maxRetries: 10 });
  return faults.map((fault) => `${textSize}px text${hasTouch ? ", touch" : ""}, ${fault}`);
}

for (let first = 0; first < textSizes.length; first += 2) {
  const sizes = textSizes.slice(first, first + 2);
  const faults = (await Promise.all(sizes.flatMap((size) => [faultsWith(size, false), faultsWith(size, true)]))).flat();
  console.log(faults.join("\n") || `It fits with text of ${sizes.join(" and ")} pixels.`);
  if (faults.length > 0) process.exitCode = 1;
}

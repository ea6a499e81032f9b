// What's wrong with the way that a page, or its open dialog, is laid out.

// Two things that only touch don't overlap.
const slack = 0.5;

const overlap = (a, b, gap = -slack) =>
  a.left < b.right + gap && b.left < a.right + gap && a.top < b.bottom - slack && b.top < a.bottom - slack;
const isAcross = (box, outer) => box.left >= outer.left - slack && box.right <= outer.right + slack;
const isInside = (box, outer) =>
  isAcross(box, outer) && box.top >= outer.top - slack && box.bottom <= outer.bottom + slack;

// All that can be seen in an element by scrolling it up and down.
function reach(element) {
  const box = element.getBoundingClientRect();
  const left = box.left + element.clientLeft;
  const top = box.top + element.clientTop - (element.parentElement ? element.scrollTop : 0);
  return { left, top, right: left + element.clientWidth, bottom: top + element.scrollHeight };
}

function thing(element, name = element.ariaLabel ?? element.textContent) {
  const { left, top, right, bottom } = element.getBoundingClientRect();
  return { element, name, left, top, right, bottom };
}

// Each word outside the picture, as a box that's as tall as its type.
function wordsIn(root) {
  const words = [];
  const range = root.ownerDocument.createRange();
  const texts = root.ownerDocument.createTreeWalker(root, NodeFilter.SHOW_TEXT);
  while (texts.nextNode()) {
    const element = texts.currentNode.parentElement;
    if (element.closest("#stage")) continue;
    const style = getComputedStyle(element);
    if (style.clipPath !== "none") continue; // It's only for screen readers.
    const size = parseFloat(style.fontSize);
    for (const word of texts.currentNode.data.matchAll(/[^\s-]+/g)) {
      range.setStart(texts.currentNode, word.index);
      range.setEnd(texts.currentNode, word.index + word[0].length);
      const pieces = range.getClientRects();
      for (const { left, right, y, height } of pieces) {
        const top = y + (height - size) / 2;
        words.push({ element, name: word[0], size, isBroken: pieces.length > 1, left, right, top, bottom: top + size });
      }
    }
  }

  return words;
}

// The timetable's entries scroll sideways, so only the part that's in its frame can cover anything.
function shownPart(box) {
  const frame = box.element.closest(".entries")?.getBoundingClientRect();
  if (!frame) return box;
  const [left, right] = [Math.max(box.left, frame.left), Math.min(box.right, frame.right)];
  return left < right ? { ...box, left, right } : null;
}

export function* faultsIn(page, textSize) {
  const html = page.documentElement;
  const dialog = page.querySelector("dialog[open]");
  if (html.scrollWidth > html.clientWidth) yield "the page scrolls sideways";
  if (html.scrollHeight > html.clientHeight && textSize <= 16) yield "the page scrolls up and down";
  if (dialog) {
    dialog.scrollTop = dialog.scrollHeight; // Nothing has to be under its footer by then.
    const { innerWidth, innerHeight } = page.defaultView;
    if (!isInside(thing(dialog), { left: 0, top: 0, right: innerWidth, bottom: innerHeight })) yield "the dialog is cut off";
    if (dialog.scrollWidth > dialog.clientWidth) yield "the dialog scrolls sideways";
  }

  const root = dialog ?? page.querySelector("main");
  const whole = reach(dialog ?? html);
  const all = (selector, name) => [...root.querySelectorAll(selector)].map((element) => thing(element, name));
  const controls = all("button");
  const icons = all("svg:not(.scene, .scene *)", "an icon");
  const pictures = all("#stage", "the picture");
  const words = wordsIn(root);

  // The fit isn't won by squeezing the picture or the buttons, or by scrolling for no reason.
  for (const picture of pictures) {
    const [height, least] = [picture.bottom - picture.top, 0.3 * html.clientHeight];
    const hasRoomToGive = height > Math.max(least, 5 * textSize) + slack && picture.right >= whole.right;
    if (height < least - slack) yield "the picture is squeezed";
    if (hasRoomToGive && html.scrollHeight > html.clientHeight) yield "the page needn't scroll";
  }

  for (const control of controls) {
    const [width, height] = [control.right - control.left, control.bottom - control.top];
    if (Math.min(width, height) < Math.min(24, 1.5 * textSize) - slack) yield `${control.name} is squeezed`;
    const frame = control.element.closest(".entries");
    if (frame && (width > frame.clientWidth || height > frame.clientHeight + 1)) yield `${control.name} is cut off`;
  }

  for (const part of [...words, ...icons]) {
    const button = part.element.closest("button");
    if (button && !isInside(part, thing(button))) yield `${part.name} spills out of its button`;
    if (part.isBroken) yield `${part.name} is broken in two`;
  }

  const [shownControls, shownWords] = [controls, words].map((boxes) => boxes.map(shownPart).filter(Boolean));
  for (const [i, control] of shownControls.entries()) {
    if (!isInside(control, whole)) yield `${control.name} is cut off`;
    for (const other of shownControls.slice(0, i)) {
      if (overlap(control, other)) yield `${control.name} covers ${other.name}`;
    }
  }

  const covers = [...shownControls, ...icons, ...pictures];
  for (const [i, word] of shownWords.entries()) {
    if (!isInside(word, whole)) yield `"${word.name}" is cut off`;
    for (const cover of covers) {
      if (overlap(word, cover) && !cover.element.contains(word.element)) yield `${cover.name} covers "${word.name}"`;
    }

    for (let j = 0; j < i; j++) {
      const other = shownWords[j];
      const space = 0.2 * Math.min(word.size, other.size);
      const gap = word.element === other.element ? -slack : space;
      if (overlap(word, other, gap)) yield `"${other.name}" runs into "${word.name}"`;
    }
  }
}

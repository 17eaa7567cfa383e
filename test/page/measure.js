// What large_text.py runs in the page.

// Boxes are laid out in fractions of a pixel, and scrolled in whole ones.
const slack = 1;

async function settle() {
  for (let frame = 0; frame < 3; frame++) await new Promise(requestAnimationFrame);
}

function press(label) {
  [...document.querySelectorAll("button")].find(button => button.innerText.startsWith(label)).click();
}

function holdsAcross(outer, inner) {
  return outer.left - slack <= inner.left && inner.right <= outer.right + slack;
}

function holdsDown(outer, inner) {
  return outer.top - slack <= inner.top && inner.bottom <= outer.bottom + slack;
}

function windowBox() {
  const { clientWidth, clientHeight } = document.documentElement;
  return new DOMRect(0, 0, clientWidth, clientHeight);
}

// It leaves out drawings, and whatever is clipped to nothing so that only a screen reader has it.
function isOnShow(element) {
  if (element.closest("svg") || !element.checkVisibility({ visibilityProperty: true })) return false;
  for (let around = element; around; around = around.parentElement) {
    if (around.offsetWidth === 1 && around.offsetHeight === 1) return false;
  }
  return true;
}

// Each word and control that's on show, with its box and the element that it's in.
function pieces() {
  const root = document.querySelector("dialog[open]") ?? document.body;
  const found = [...root.querySelectorAll("button, input, select")].filter(isOnShow).map(control => ({
    name: control.innerText || control.ariaLabel || control.type,
    box: control.getBoundingClientRect(),
    parent: control.parentElement,
  }));

  const texts = document.createTreeWalker(root, NodeFilter.SHOW_TEXT);
  for (let text; (text = texts.nextNode()); ) {
    if (!isOnShow(text.parentElement)) continue;
    for (const word of text.data.matchAll(/\S+/g)) {
      const range = new Range();
      range.setStart(text, word.index);
      range.setEnd(text, word.index + word[0].length);
      const boxes = [...range.getClientRects()];
      const isSplit = boxes.length > 1 && !word[0].includes("-") && !word[0].includes("://");
      for (const box of boxes) found.push({ name: word[0], box, parent: text.parentElement, isWord: true, isSplit });
    }
  }
  return found;
}

// Scrolling down is fine, and scrolling sideways isn't.
function isCutOff({ box, parent }) {
  for (let around = parent; around !== document.body; around = around.parentElement) {
    const { overflowX, overflowY } = getComputedStyle(around);
    const outer = around.getBoundingClientRect();
    if ((overflowX !== "visible" || around.matches("button")) && !holdsAcross(outer, box)) return true;
    if (/auto|scroll/.test(overflowY)) return !holdsAcross(windowBox(), box);
    if ((overflowY !== "visible" || around.matches("button")) && !holdsDown(outer, box)) return true;
  }
  return !holdsAcross(windowBox(), box);
}

function fontSize(element) {
  return parseFloat(getComputedStyle(element).fontSize);
}

// Even the small print is three quarters of the size that the browser is set to.
function isShrunk({ parent }) {
  return fontSize(parent) < 0.75 * fontSize(document.documentElement);
}

// Lines are set close, so a word runs into another only if it crosses the middle of that one's line.
function collides(one, other) {
  const middle = (other.box.top + other.box.bottom) / 2;
  return one !== other
    && one.box.top < middle && middle < one.box.bottom
    && Math.min(one.box.right, other.box.right) - Math.max(one.box.left, other.box.left) > slack;
}

// A select's words can't be measured where they are, so a copy is given the room that it asks for.
function isAbridged(select) {
  const copy = select.cloneNode(true);
  if (getComputedStyle(select).whiteSpace === "normal") {
    const words = [...select.options].flatMap(option => option.text.split(" "));
    copy.replaceChildren(...words.map(word => new Option(word)));
  }
  copy.style.cssText = "position: absolute; width: min-content; max-width: none";
  select.after(copy);
  const needed = copy.offsetWidth;
  copy.remove();
  return needed > select.offsetWidth + slack;
}

async function misfits() {
  await settle();
  const all = pieces();
  const words = all.filter(piece => piece.isWord);
  const faults = [
    [all.filter(isCutOff), "cut off"],
    [words.filter(isShrunk), "too small"],
    [words.filter(word => word.isSplit), "split across lines"],
    [words.filter(word => words.some(other => collides(word, other))), "on top of each other"],
  ]
    .filter(([found]) => found.length > 0)
    .map(([found, fault]) => `${fault}: ${JSON.stringify(found.slice(0, 6).map(piece => piece.name))}`);

  for (const select of [...document.querySelectorAll("select")].filter(isOnShow)) {
    if (isAbridged(select)) faults.push(`a choice of "${select.ariaLabel}" is cut off`);
  }
  for (const element of document.querySelectorAll("html, input, dialog, .data-table")) {
    if (element.scrollWidth > element.clientWidth) faults.push(`the ${element.localName} scrolls sideways`);
  }
  return faults;
}

async function hiddenGoods() {
  await settle();
  const frames = [windowBox(), document.querySelector(".scene").getBoundingClientRect()];
  const goods = [...document.querySelectorAll(".scene .good")].map(good => good.getBoundingClientRect());
  const seen = goods.filter(good => good.width >= 8 && frames.every(frame => holdsAcross(frame, good) && holdsDown(frame, good)));
  return seen.length > 0 && seen.length === goods.length ? [] : [`${seen.length} of ${goods.length} goods are in view`];
}

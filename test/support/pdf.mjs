// Reads back the text of a PDF that Chromium has printed. It isn't meant for any other PDF.
import { inflateSync } from "node:zlib";

// Returns each object by its number, with its dictionary and any stream as text.
function objectsOf(pdf) {
  const file = pdf.toString("latin1"), objects = new Map();
  const header = /(\d+) 0 obj\n([^]*?)( stream\n|\nendobj)/g;
  for (let match; (match = header.exec(file)); ) {
    const [, number, fields, ending] = match;
    let stream;
    if (ending === " stream\n") {
      const bytes = pdf.subarray(header.lastIndex, header.lastIndex += Number(/\/Length (\d+)/.exec(fields)[1]));
      stream = () => (fields.includes("/FlateDecode") ? inflateSync(bytes) : bytes).toString("latin1");
    }
    objects.set(number, { fields, stream });
  }
  return objects;
}

const fromUtf16 = hex => Buffer.from(hex, "hex").swap16().toString("utf16le");

// Returns the text that each of a font's glyphs stands for.
function lettersOf(table) {
  const letters = new Map();
  const entries = table.slice(table.indexOf("endcodespacerange"));
  for (const [, first, last = first, text] of entries.matchAll(/<(\w+)> (?:<(\w+)> )?<(\w+)>/g)) {
    for (let step = 0; step <= parseInt(last, 16) - parseInt(first, 16); step++) {
      const hex = (BigInt(`0x${text}`) + BigInt(step)).toString(16).padStart(text.length, "0");
      letters.set(parseInt(first, 16) + step, fromUtf16(hex));
    }
  }
  return letters;
}

const applied = ([a, b, c, d, e, f], x, y) => [a * x + c * y + e, b * x + d * y + f];

function combined([a, b, c, d, e, f], outer) {
  const turn = [...outer.slice(0, 4), 0, 0];
  return [...applied(turn, a, b), ...applied(turn, c, d), ...applied(outer, e, f)];
}

// A box is two opposite corners.
const isInside = (point, [one, other]) =>
  point.every((it, axis) => Math.min(one[axis], other[axis]) - 1 <= it && it <= Math.max(one[axis], other[axis]) + 1);

// Leaves out any run of letters that starts off the sheet, or outside a box that clips it.
function textOfSheet(commands, sheet, fontNamed) {
  let state = { matrix: [1, 0, 0, 1, 0, 0], clips: [sheet] }, box, font, line, text = "";
  const saved = [];
  for (const [, given, operator] of commands.matchAll(/(.*?) ?\b(q|Q|cm|re|m|W|Tf|Tm|Td|Tj)\b\*?/g)) {
    const numbers = given.trim().split(" ").map(Number);
    const [x, y, width, height] = numbers;
    if (operator === "q") saved.push({ ...state });
    if (operator === "Q") state = saved.pop();
    if (operator === "cm") state.matrix = combined(numbers, state.matrix);
    if (operator === "re") box = [applied(state.matrix, x, y), applied(state.matrix, x + width, y + height)];
    if (operator === "m") box = sheet;
    if (operator === "W") state.clips = [...state.clips, box];
    if (operator === "Tf") font = fontNamed(given.split(" ")[0]);
    if (operator === "Tm") line = numbers;
    if (operator === "Td") line = combined([1, 0, 0, 1, x, y], line);
    if (operator === "Tj" && state.clips.every(clip => isInside(applied(state.matrix, line[4], line[5]), clip))) {
      text += given.match(/\w{4}/g).map(glyph => font.get(parseInt(glyph, 16))).join("");
    }
  }
  return text;
}

// Returns the text that shows on each sheet, in the order that it's drawn.
export function sheetsOf(pdf) {
  const objects = objectsOf(pdf);
  const follow = ({ fields }, key) => objects.get(new RegExp(`${key} (\\d+) 0 R`).exec(fields)[1]);
  const fonts = new Map();
  return [...objects.values()].filter(it => /\/Type \/Page\b/.test(it.fields)).map(page => {
    const size = /\/MediaBox \[0 0 (\S+) (\S+)\]/.exec(page.fields).slice(1).map(Number);
    return textOfSheet(follow(page, "/Contents").stream(), [[0, 0], size], name => {
      if (!fonts.has(name)) fonts.set(name, lettersOf(follow(follow(page, name), "/ToUnicode").stream()));
      return fonts.get(name);
    });
  });
}

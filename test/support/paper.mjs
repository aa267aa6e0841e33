// Prints the page as the browser's Print does, with its default margins.
import { sheetsOf } from "./pdf.mjs";

// The sizes are in inches.
export const papers = {
  "Letter, upright": { paperWidth: 8.5, paperHeight: 11 },
  "Letter, sideways": { paperWidth: 8.5, paperHeight: 11, landscape: true },
  "A4, upright": { paperWidth: 8.27, paperHeight: 11.69 },
  "A4, sideways": { paperWidth: 8.27, paperHeight: 11.69, landscape: true },
};

// Lines break differently on paper, so text is compared without its spaces, or its ligatures.
export const squeezed = text => text.normalize("NFKC").replace(/\s/g, "");

export async function printed(tab, paper) {
  const { data } = await tab.send("Page.printToPDF", paper);
  return squeezed(sheetsOf(Buffer.from(data, "base64")).join(""));
}

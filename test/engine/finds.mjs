// Reads some regular expressions, a blank line and some texts, one to a line. For each expression,
// it prints a line that has a 1 for each text in which it's found, and a 0 for each other.
import { text } from "node:stream/consumers";

const [regexes, texts] = (await text(process.stdin)).split("\n\n").map((part) => part.split("\n"));
for (const source of regexes) {
  const regex = new RegExp(source, "u");
  console.log(texts.map((it) => (regex.test(it) ? "1" : "0")).join(""));
}

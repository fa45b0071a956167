// Holds each kind of job to README.md's limit for JavaScript, in a build of calculator.stet.
import assert from "node:assert/strict";

const calculator = await import(process.argv[2]);
const { OverAllowance, Paste } = calculator;

const limitFor = (figure) => 5 * figure + 10_000;
const pauses = 10;

// The engine's own memory comes and goes, so jobs are measured in batches that may hold this much.
const batchBytes = 10_000_000;

function bytesInUse() {
  gc();
  gc(); // The first only starts to free array buffers.
  const { heapUsed, arrayBuffers } = process.memoryUsage();
  return heapUsed + arrayBuffers;
}

function figureOf(start) {
  const refusal = calculator.attempt(start, 0).error;
  assert(refusal instanceof OverAllowance);
  return refusal.value.needed;
}

// Runs a job in its least allowance, and measures it at its start, at each pause and as a copy.
function check(name, start) {
  const figure = figureOf(start);
  assert.throws(() => start(figure - 1), OverAllowance);

  // This also has the engine compile the code before anything is measured.
  const first = start(figure);
  const { operations } = first.advance(Number.MAX_SAFE_INTEGER);
  const answer = first.takeAnswer().value;

  const limit = limitFor(figure);
  const before = bytesInUse();
  let jobs = Array.from({ length: Math.ceil(batchBytes / limit) }, () => start(figure));
  const measure = (when) => {
    const held = Math.round((bytesInUse() - before) / jobs.length);
    assert(held <= limit, `${name} holds ${held} bytes ${when}, and its figure is ${figure}`);
  };

  measure("at its start");
  const budget = Math.ceil(operations / pauses) | 1; // An odd one stops inside a vector's lanes.
  for (let pause = 1; pause <= pauses; pause++) {
    jobs.forEach((job) => job.advance(budget));
    measure(`at pause ${pause}`);
  }

  jobs = jobs.map((job) => job.duplicate());
  measure("as a copy");
  assert.deepEqual(jobs[0].takeAnswer().value, answer);
  return { figure, answer };
}

// These make their operands first, since the allowance doesn't cover those.
function checkProduct(name, a, b) {
  const [x, y] = [a, b].map((n) => new calculator.Number(n));
  const { figure, answer } = check(name, (bytes) => calculator.multiply(x, y, bytes));
  assert.equal(answer, a * b);
  return { figure, answer };
}

function checkDivision(name, a, b) {
  const [x, y] = [a, b].map((n) => new calculator.Number(n));
  const { answer } = check(name, (bytes) => calculator.divide(x, y, bytes));
  assert.deepEqual(answer, { quotient: a / b, remainder: a % b });
}

function checkPrinting(name, a) {
  const x = new calculator.Number(a);
  assert.equal(check(name, (bytes) => calculator.print(x, bytes)).answer, `${a}`);
}

// Groups of one make the longest text.
function checkGroups(name, a) {
  const x = new calculator.Number(a);
  const ones = { size: 1, separator: "space" };
  const { answer } = check(name, (bytes) => calculator.printInGroups(x, ones, bytes));
  assert.equal(answer, [...`${a}`].join(" "));
}

function checkReading(name, text, expected = { tag: "number", value: BigInt(text) }) {
  const paste = new Paste(text);
  assert.deepEqual(check(name, (bytes) => calculator.readNumber(paste, bytes)).answer, expected);
}

const sevens = 7n ** 118_329n;
const threes = 3n ** 209_590n;
const product = checkProduct("a long product", sevens, threes);
assert.equal(product.figure, 608_576);
assert.match(`${product.answer}`, /^281678397323\d{199976}030080482543$/);

checkDivision("a long division", product.answer, threes);
checkPrinting("long printing", sevens);
checkReading("long reading", "7".repeat(100_000));
checkProduct("6 times 7", 6n, 7n);

// Words, a transform's lines, characters and tasks each grow by a different factor in JavaScript,
// so these include jobs that are mostly each of those. The longest reach Karatsuba's method.
for (const digits of [1, 700, 20_000, 170_000]) {
  const a = 7n ** BigInt(Math.ceil(digits / Math.log10(7)));
  checkProduct(`a square of ${digits} digits`, a, a);
  checkProduct(`${digits} digits times a word`, a, 12_345n);
  checkDivision(`${digits} digits over a word`, a, 12_345n);
  checkDivision(`${digits} digits over two words`, a, 3n ** 70n);
  checkDivision(`a square over ${digits} digits`, a * a - 1n, a);
  checkGroups(`${digits} digits in groups`, a);
  checkReading(`reading ${digits} digits`, "9".repeat(digits));
  checkReading(`a mistake after ${digits} digits`, `${"9".repeat(digits)}é`, {
    tag: "mistake",
    value: digits,
  });
}

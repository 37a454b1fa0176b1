#!/usr/bin/env node
// Plants each bug of bugs.txt in a copy of the project, and fails if its check doesn't catch it.
// Run it from the project's top. Given some words, it plants only the bugs whose titles have one.
import assert from "node:assert/strict"
import { execSync, spawnSync } from "node:child_process"
import { cpSync, mkdtempSync, readFileSync, rmSync, writeFileSync } from "node:fs"
import { tmpdir } from "node:os"
import { join } from "node:path"

const wanted = process.argv.slice(2)
const bugs = readFileSync("slow/bugs.txt", "utf8")
  .split("\n\n")
  .filter((paragraph) => !paragraph.startsWith("#"))
  .map((paragraph) => {
    const [title, file, right, wrong, check] = paragraph.split("\n")
    return { title, file, right: right.slice(2), wrong: wrong.slice(2), check }
  })
  .filter((bug) => wanted.length == 0 || wanted.some((word) => bug.title.includes(word)))

const copy = mkdtempSync(join(tmpdir(), "menu-bugs-"))
const source = join(copy, "site/src")

function passes(command) {
  const { status, error } = spawnSync(command, { cwd: source, shell: true })
  assert.ifError(error)
  return status == 0
}

function isCaught({ title, file, right, wrong, check }) {
  const path = join(source, file), code = readFileSync(path, "utf8")
  assert.equal(code.split(right).length, 2, `${file} should have this once: ${right}`)
  writeFileSync(path, code.split(right).join(wrong))
  assert(passes(`stet check ${file}`), `This bug doesn't compile: ${title}`)
  const hasPassed = passes(check)
  writeFileSync(path, code)
  return !hasPassed
}

try {
  const files = execSync("git ls-files --cached --others --exclude-standard", { encoding: "utf8" })
  for (const file of files.trim().split("\n")) cpSync(file, join(copy, file))

  for (const [check, group] of Map.groupBy(bugs, (bug) => bug.check)) {
    assert(passes(check), `This fails with no bug planted: ${check}`)
    for (const bug of group) {
      const wasCaught = isCaught(bug)
      console.log(wasCaught ? "caught" : "MISSED", bug.title)
      if (!wasCaught) process.exitCode = 1
    }
  }
} finally {
  rmSync(copy, { recursive: true, force: true })
}

#!/usr/bin/env node
// Tabs through the page in windows of many shapes. As a page test, this takes seven minutes.
import test from "node:test"
import { tryWindows } from "./helpers/tabbing.mjs"

// A phone either way up, both sides of each height at which a paper sticks or shrinks, and the
// narrowest windows with two columns and with three.
const windows = [
  [360, 320], [360, 420], [390, 750], [844, 390], [932, 320], [932, 575], [932, 577],
  [1220, 320], [1220, 420], [1220, 577], [1220, 770], [1920, 577],
]

test("the desk follows the sand, and Tab shows each control whole", { concurrency: true }, test =>
  Promise.all([
    test.test("with a mouse", test => tryWindows(test, {}, windows)),
    test.test("on a touch screen", test => tryWindows(test, { isPhone: true }, windows)),
  ]))

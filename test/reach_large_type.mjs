#!/usr/bin/env node
// What reach.mjs does, in the windows that are most cramped with 24-pixel type.
import test from "node:test"
import { tryWindows } from "./helpers/tabbing.mjs"

// Sizes are in rems, so these lie on both sides of where the tracing paper shrinks or stops sticking.
const windows = [
  [360, 320], [360, 490], [360, 530], [360, 740], [510, 390], [510, 435], [510, 630], [932, 320],
  [1400, 870],
]

test("with large type, the desk follows the sand, and Tab shows each control whole", test =>
  tryWindows(test, { isPhone: true, fontSize: 24 }, windows))

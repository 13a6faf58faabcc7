#!/usr/bin/env node
// Has the browser refuse the built page its clipboard, which a page test can't do.
import assert from "node:assert/strict"
import { serve } from "./support/chromium.mjs"
import { clickByScript, evaluate, load, noticeSays, recordSpace, tab } from "./support/page.mjs"

try {
  await load(await serve(process.env.SITE))
  await evaluate("navigator.clipboard.writeText = () => Promise.reject(new DOMException('', 'NotAllowedError'))")
  await recordSpace()

  await clickByScript("Copy a link to this coast")
  await noticeSays("The link couldn't be copied, but it's in the address bar.")
  assert.equal(await evaluate("location.search"), "?coast=62_34_132_68_178_14_226_-30")

  await clickByScript("Copy a link to this take")
  await noticeSays("The link couldn't be copied.")
} finally {
  await tab.close()
}

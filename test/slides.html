<!doctype html>
<meta charset="utf-8">
<title>Where the robots are drawn between steps</title>
<iframe src="/" width="1366" height="900"></iframe>
<script type="module">
const frame = document.querySelector("iframe")
const all = selector => [...frame.contentDocument.querySelectorAll(selector)]
const button = name =>
  all("button").find(it => (it.ariaLabel ?? it.textContent).trim().startsWith(name))
const nextTurn = () => new Promise(resolve => setTimeout(resolve))

// Every animation is held still, and only moved on by `watch`, so the machine's speed doesn't count.
function holdAnimations() {
  for (const animation of frame.contentDocument.getAnimations()) {
    if (animation.playState != "running") continue
    animation.pause()
    animation.currentTime = 0
  }
}

async function click(name) {
  button(name).click()
  await nextTurn()
  await new Promise(requestAnimationFrame)
}

// Lets that many milliseconds pass, and calls `look` all along the way.
function watch(milliseconds, look) {
  look()
  for (let part = 0; part < 4; part++) {
    for (const animation of frame.contentDocument.getAnimations()) {
      animation.currentTime += milliseconds / 4
    }

    look()
  }
}

const bodies = () => all("[data-robot] .body").map(body => body.getBoundingClientRect())

function expectApart(when) {
  const overlap = (a, b) => a.left < b.right && b.left < a.right && a.top < b.bottom && b.top < a.bottom
  if (bodies().some((one, number, robots) => robots.slice(0, number).some(other => overlap(one, other)))) {
    throw new Error(`${when}: two robots are drawn on top of each other`)
  }
}

async function testQuickStepsPastAPassingPlace() {
  for (const name of ["Level 1", "F2", "Slow"]) await click(name)
  for (let step = 1; step <= 14; step++) {
    await click("One step")
    watch(200, () => expectApart(`Level 1, step ${step}`))
  }
}

let verdict = "passed"
try {
  while (!button("One step")) await nextTurn()
  const everything = { subtree: true, childList: true, attributes: true }
  new MutationObserver(holdAnimations).observe(frame.contentDocument, everything)
  await testQuickStepsPastAPassingPlace()
} catch (error) {
  verdict = `failed: ${error.message}`
}

await fetch("/verdict", { method: "POST", body: verdict })
</script>

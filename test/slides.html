<!doctype html>
<meta charset="utf-8">
<title>Where the robots are drawn between steps</title>
<iframe src="/" width="1366" height="900"></iframe>
<script type="module">
const frame = document.querySelector("iframe")
const all = selector => [...frame.contentDocument.querySelectorAll(selector)]
const button = name =>
  all("button").find(it => (it.ariaLabel ?? it.textContent).trim().startsWith(name))
const nextTurn = () => new Promise(resolve => setTimeout(resolve))

// Every animation is held still, and only moved on by `watch`, so the machine's speed doesn't count.
function holdAnimations() {
  for (const animation of frame.contentDocument.getAnimations()) {
    if (animation.playState != "running") continue
    animation.pause()
    animation.currentTime = 0
  }
}

async function click(name) {
  button(name).click()
  await nextTurn()
  await new Promise(requestAnimationFrame)
}

// Lets that many milliseconds pass, and calls `look` all along the way.
function watch(milliseconds, look) {
  look()
  for (let part = 0; part < 4; part++) {
    for (const animation of frame.contentDocument.getAnimations()) {
      animation.currentTime += milliseconds / 4
    }

    look()
  }
}

const bodies = () => all("[data-robot] .body").map(body => body.getBoundingClientRect())

function expectApart(when) {
  const overlap = (a, b) => a.left < b.right && b.left < a.right && a.top < b.bottom && b.top < a.bottom
  if (bodies().some((one, number, robots) => robots.slice(0, number).some(other => overlap(one, other)))) {
    throw new Error(`${when}: two robots are drawn on top of each other`)
  }
}

async function testQuickStepsPastAPassingPlace() {
  for (const name of ["Level 1", "F2", "Slow"]) await click(name)
  for (let step = 1; step <= 14; step++) {
    await click("One step")
    watch(200, () => expectApart(`Level 1, step ${step}`))
  }
}

// This is in the board's own units, 100 to a square, since a scroll bar can make the board smaller.
function middle(box) {
  const board = all(".board")[0].getBoundingClientRect()
  const pixels = [box.x + box.width / 2 - board.x, box.y + box.height / 2 - board.y]
  return pixels.map(length => (length * 1160) / board.width)
}

// The middle of the square that the floor's labels give for each robot.
const squares = () =>
  all("[data-robot] .name").map(name =>
    middle(all(`.pad [aria-label$="with ${name.textContent}"]`)[0].getBoundingClientRect())
  )

// It's proved that nobody ends a step where another began it. So robots that keep to their own two
// squares can't meet.
function expectBetween(from, to, when) {
  const slack = 3 // A robot's body is one unit below the middle of its picture.
  bodies().map(middle).forEach((place, robot) => {
    for (const axis of [0, 1]) {
      const ends = [from[robot][axis], to[robot][axis]]
      if (place[axis] < Math.min(...ends) - slack || place[axis] > Math.max(...ends) + slack) {
        throw new Error(`${when}: robot ${robot} isn't drawn where it should be`)
      }
    }
  })
}

async function testEverySlideIsOneMove() {
  const gaps = [200, 30, 30, 1000, 100, 500, 0]
  for (let level = 1; level <= 7; level++) {
    await click(`Level ${level}`)
    for (const speed of ["Slow", "Medium", "Fast"]) {
      await click(speed)
      for (let step = 1; step <= 14 && !button("One step").disabled; step++) {
        const when = `Level ${level}, ${speed}, step ${step}`
        const gap = gaps[(level + step) % gaps.length]
        const from = squares()
        await click("One step")
        const to = squares()
        expectBetween(from, from, `${when}, as it sets off`)
        watch(gap, () => expectBetween(from, to, when))
        if (gap == 1000) expectBetween(to, to, `${when}, once it has arrived`)
      }

      for (const gap of [30, 1000, 100]) {
        const when = `Level ${level}, ${speed}, stepping back`
        const from = squares()
        await click("Step back")
        const to = squares()
        expectBetween(from, from, `${when}, as it sets off`)
        watch(gap, () => expectBetween(from, to, when))
        if (gap == 1000) expectBetween(to, to, `${when}, once it has arrived`)
      }

      await click("Rewind")
      watch(100, () => expectBetween(squares(), squares(), `Level ${level}, after Rewind`))
    }
  }
}

let verdict = "passed"
try {
  while (!button("One step")) await nextTurn()
  const everything = { subtree: true, childList: true, attributes: true }
  new MutationObserver(holdAnimations).observe(frame.contentDocument, everything)
  await testEverySlideIsOneMove()
  await testQuickStepsPastAPassingPlace()
} catch (error) {
  verdict = `failed: ${error.message}`
}

window.verdict = verdict
</script>

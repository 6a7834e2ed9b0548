// Runs in the page, for chromium.py, and gives each line as [written, drawn].
async also => {
  // The server doesn't draw every screen, so this may have to wait for the page's script.
  while (!document.querySelector("h1")?.checkVisibility({ visibilityProperty: true })) {
    if (performance.now() > 60_000) throw Error("nothing was drawn")
    await new Promise(requestAnimationFrame)
  }

  // These can't be measured where they are, so each gets a paragraph. A button's label has the
  // words of the question that it asks.
  const all = selector => [...document.querySelectorAll(selector)]
  for (const text of [
    ...all("option").map(it => it.textContent),
    ...all("[data-tip]").map(it => it.dataset.tip),
    ...all("button[aria-label]").map(it => it.ariaLabel),
    ...also,
  ]) {
    document.body.appendChild(document.createElement("p")).textContent = text
  }

  const lines = [], latestLines = new Map(), range = new Range()
  const texts = document.createTreeWalker(document.body, NodeFilter.SHOW_TEXT)
  for (let text; (text = texts.nextNode()); ) {
    let block = text.parentElement
    while (/^(inline|contents)/.test(getComputedStyle(block).display)) block = block.parentElement

    for (const { 0: char, index } of text.data.matchAll(/[^\p{Z}\p{C}]/gu)) {
      range.setStart(text, index)
      range.setEnd(text, index + char.length)
      const box = range.getBoundingClientRect()
      if (box.width === 0) continue

      let line = latestLines.get(block)
      if (!line || box.top + box.height / 2 > line[0].box.bottom) {
        lines.push((line = []))
        latestLines.set(block, line)
      }
      line.push({ char, box })
    }
  }

  const spell = line => line.map(it => it.char).join("")
  return lines.map(line => [spell(line), spell(line.sort((a, b) => a.box.left - b.box.left))])
}

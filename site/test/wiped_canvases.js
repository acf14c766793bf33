// Runs in the page, for wiped_canvases.py. A browser that loses its GPU wipes its canvases, and the
// page has to paint them again.
const pens = new Set();
const getContext = HTMLCanvasElement.prototype.getContext;
HTMLCanvasElement.prototype.getContext = function (...options) {
  const pen = getContext.apply(this, options);
  pens.add(pen);
  return pen;
};

// This is what the HTML standard has a browser do once it has a GPU again.
function wipe(pen) {
  pen.reset();
  pen.canvas.dispatchEvent(new Event("contextrestored"));
}

async function letPaint() {
  for (let frame = 0; frame < 3; frame++) await new Promise(requestAnimationFrame);
}

function describe({ canvas }) {
  return `${canvas.isConnected ? "canvas" : "layer"} of ${canvas.width} by ${canvas.height}`;
}

async function checkRepainting() {
  await letPaint();
  const before = new Map([...pens].map(pen => [pen, pen.canvas.toDataURL()]));

  // Each canvas that the page has made is wiped alone, whether or not it shows, and then all are.
  for (const wiped of [...[...pens].map(pen => [pen]), [...pens]]) {
    wiped.forEach(wipe);
    await letPaint();
    const wrong = [...pens].filter(pen => pen.canvas.toDataURL() !== before.get(pen));
    if (wrong.length > 0) return `These weren't painted again: ${wrong.map(describe).join(", ")}`;
  }

  return "passed";
}

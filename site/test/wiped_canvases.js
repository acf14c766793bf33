// Runs in the page, for wiped_canvases.py. A browser that loses its GPU wipes its canvases, and the
// page has to paint them again.
const pens = new Set();
const getContext = HTMLCanvasElement.prototype.getContext;
HTMLCanvasElement.prototype.getContext = function (...options) {
  const pen = getContext.apply(this, options);
  pens.add(pen);
  return pen;
};

// This is what the HTML standard has a browser do once it has a GPU again.
function wipe(pen) {
  pen.reset();
  pen.canvas.dispatchEvent(new Event("contextrestored"));
}

async function letPaint() {
  for (let frame = 0; frame < 3; frame++) await new Promise(requestAnimationFrame);
}

async function check() {
  while (!document.querySelector(".board canvas")) await letPaint();
  await letPaint();
  const board = document.querySelector(".board canvas");
  const before = board.toDataURL();
  pens.forEach(wipe);
  await letPaint();
  return board.toDataURL() === before ? "passed" : "The board wasn't painted again.";
}

check().catch(String).then(report => (location.href = `/report?${encodeURIComponent(report)}`));

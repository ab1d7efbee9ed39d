// Runs after wiretap.js. It slows the page's frames, and logs the level of what the speakers get.
// The log is kept on the audio thread, so a busy page can't blur it.
(() => {
  const logger = `registerProcessor("logger", class extends AudioWorkletProcessor {
    log = [];

    constructor() {
      super();
      this.port.onmessage = () => this.port.postMessage(this.log.splice(0));
    }

    process([ears]) {
      this.log.push([Date.now() / 1000, Math.max(0, ...ears.flatMap(ear => [...ear].map(Math.abs)))]);
      return true;
    }
  })`;

  // About what the rest of a frame takes.
  const usualFrameMs = 12;

  let loggerPort;

  window.AudioContext = class extends AudioContext {
    constructor(options) {
      super(options);
      const address = URL.createObjectURL(new Blob([logger], { type: "text/javascript" }));
      loggerPort = this.audioWorklet.addModule(address).then(() => {
        return this.destination.connect(new AudioWorkletNode(this, "logger", { numberOfOutputs: 0 })).port;
      });
    }
  };

  // The time and the peak of each block of samples since the last call.
  async function takeLog() {
    const port = await loggerPort;
    port.postMessage(null);
    return new Promise(resolve => (port.onmessage = event => resolve(event.data)));
  }

  window.stopwatch = { takeLog, framesASecond: Infinity, actedAt: 0 };

  // The broom acts as a pointer lands, and a bucket as it lifts. An event is stamped before it
  // waits for its turn, so that wait counts too.
  for (const [type, target] of [["keydown", "*"], ["input", "*"], ["pointerdown", ".reach"], ["pointerup", ".buckets"]]) {
    addEventListener(type, event => {
      if (event.repeat || !event.target.closest(target)) return;
      stopwatch.actedAt = (Date.now() - performance.now() + event.timeStamp) / 1000;
    }, { capture: true });
  }

  // The picture is wiped once a frame. That's made to take a whole frame's time, as on a slow device.
  const wipe = CanvasRenderingContext2D.prototype.clearRect;
  CanvasRenderingContext2D.prototype.clearRect = function (...area) {
    const until = performance.now() + 1000 / stopwatch.framesASecond - usualFrameMs;
    while (performance.now() < until);
    wipe.apply(this, area);
  };
})();

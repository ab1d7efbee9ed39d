// Runs before the page, and hands it a tap in place of the speakers. The tap passes everything on,
// so it hears just what they would, however the page has wired its sound.
(() => {
  const speakersOf = Object.getOwnPropertyDescriptor(BaseAudioContext.prototype, "destination").get;
  const taps = new Map();
  const listening = { fftSize: 16384, smoothingTimeConstant: 0 };

  function makeTap(context) {
    const input = new GainNode(context, { channelCount: 2, channelCountMode: "explicit" });
    const splitter = input.connect(new ChannelSplitterNode(context, { numberOfOutputs: 2 }));
    const ears = [0, 1].map(() => new AnalyserNode(context, listening));
    ears.forEach((ear, channel) => splitter.connect(ear, channel));
    input.connect(speakersOf.call(context));
    return { input, ears };
  }

  Object.defineProperty(BaseAudioContext.prototype, "destination", {
    get() {
      if (!taps.has(this)) taps.set(this, makeTap(this));
      return taps.get(this).input;
    },
  });

  // The loudest sample in one ear, over the last third of a second or so.
  function peakOf(ear) {
    const samples = new Float32Array(ear.fftSize);
    if (ear.context.state === "running") ear.getFloatTimeDomainData(samples);
    return samples.reduce((peak, sample) => Math.max(peak, Math.abs(sample)), 0);
  }

  // The strongest pitch in the left ear, in hertz.
  function pitch() {
    const ear = [...taps.values()][0].ears[0];
    const levels = new Float32Array(ear.frequencyBinCount);
    ear.getFloatFrequencyData(levels);
    return levels.indexOf(Math.max(...levels)) * ear.context.sampleRate / ear.fftSize;
  }

  // A test can set `sampleRate`, to stand in for speakers that run at that rate.
  window.AudioContext = class extends AudioContext {
    constructor(options) {
      super({ sampleRate: wiretap.sampleRate, ...options });
    }
  };

  const totalIn = ear => [...taps.values()].reduce((sum, tap) => sum + peakOf(tap.ears[ear]), 0);

  // Between `hold` and `release`, the browser is slow to do what the page asks.
  let held = Promise.withResolvers();
  held.resolve();

  function delay(type, name) {
    const method = type.prototype[name];
    type.prototype[name] = function (...args) {
      return held.promise.then(() => method.apply(this, args));
    };
  }

  delay(AudioContext, "resume");
  delay(Worklet, "addModule");

  window.wiretap = {
    hold: () => void (held = Promise.withResolvers()),
    release: () => held.resolve(),
    pitch,
    peaks: () => [0, 1].map(totalIn),
    // A browser does this for a phone call.
    suspend: () => Promise.all([...taps.keys()].map(context => context.suspend())),
  };
})();

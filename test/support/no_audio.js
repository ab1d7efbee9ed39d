// Runs before the page, and makes this a browser that can't synthesize sound.
delete window.AudioContext;

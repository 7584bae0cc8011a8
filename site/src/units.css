label { justify-self: start; margin: 0; }

.close-up { width: min(100%, 16rem); margin-inline: auto }
input[type="range"] { width: 100% }

.help { display: grid; gap: 0.7rem; line-height: 1.3; }

h2 { font-size: 1.5rem; outline: none; }
h3 { margin: 0; }
ol, ul { display: grid; gap: 0.3rem; padding-left: 1.3rem; }
ul, details { font-size: 0.92rem; }

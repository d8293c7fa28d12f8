b { white-space: nowrap; }

b::before {
  content: "";
  display: inline-block;
  width: 0.66em;
  height: 0.66em;
  margin-right: 0.2em;
  border-radius: 50%;
  background: var(--ball);
  box-shadow: 0 0 0 1px #0006;
}

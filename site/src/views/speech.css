.speech {
  position: relative;
  display: grid;
  align-content: center;
  gap: 0.5rem;
  min-height: 9.6rem;
  padding: 0.7rem 1rem;
  border: 1px solid #6f9c72;
  border-radius: 18px;
  background: #16352c;
  color: var(--cream);
  line-height: 1.3;
}

/* The bubble's tail points at his snout. style.css turns it, and shrinks the bubble, for one column. */
.speech::before {
  content: "";
  position: absolute;
  top: 5.5rem;
  left: -11px;
  width: 20px;
  height: 20px;
  border: inherit;
  border-width: 0 0 1px 1px;
  background: inherit;
  rotate: 45deg;
}

.remark { font-size: 1.08rem; font-style: italic; }
.remark:only-child { font-size: 1.25rem; }

.dare { display: flex; align-items: center; gap: 0.6rem; padding-top: 0.5rem; border-top: 1px solid #6f9c7255; }
.dare p { flex: 1; font-size: 0.98rem; }
.dare strong { color: var(--gold); white-space: nowrap; }
.dare button { background: var(--gold); color: var(--night); font-weight: bold; }

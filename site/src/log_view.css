.log { margin: 0; padding: 0; list-style: none; overflow-wrap: anywhere }
.log li {
  position: relative;
  display: grid;
  gap: .1rem;
  margin: 0 0 0 .3rem;
  padding: 0 0 1.1rem 1.1rem;
  border-left: 1px solid var(--border);
}
.log li:last-child { border-color: transparent }
.log li::before {
  content: "";
  position: absolute;
  left: -5px;
  top: .4rem;
  width: 9px;
  height: 9px;
  border-radius: 50%;
  background: var(--input);
}
.log strong { font-weight: 600 }
/* A number moves to the next line whole, unless it's too long for one. */
.log .destination { display: inline-block; white-space: pre-wrap }
.log q { white-space: pre-line }

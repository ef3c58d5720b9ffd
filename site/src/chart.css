ol, ul {
  margin: 0;
  padding: 0;
  list-style: none;
  font-size: 0.8rem;
}

li { margin: 0 }

.teeth {
  display: grid;
  grid-template-columns: repeat(4, 1fr);
  gap: 0.3rem;
}

.teeth button {
  position: relative;
  display: grid;
  place-content: center;
  justify-items: center;
  gap: 0;
  width: 100%;
  height: 2.75rem;
  overflow: hidden;
  border: 2px solid #cdbba3;
  border-radius: 0.2rem 0.2rem 0.9rem 0.9rem;
  background: white;
  color: #23805a;
  line-height: 1.3;
  opacity: 1;
  cursor: default;
  touch-action: manipulation;
}

.teeth li:nth-child(n + 5) button { border-radius: 0.9rem 0.9rem 0.2rem 0.2rem }
.ailing button { background: #efd582; color: var(--ink); cursor: pointer }
.current button { border-color: var(--ink); font-weight: bold }
.ailing div { position: absolute; inset: 0 auto 0 0; background: white }
.ailing b, .ailing span { position: relative }
.ailing b { display: flex; gap: 0.2rem; align-items: center; padding-inline: 0.45rem; border-radius: 1rem }
[aria-pressed=true] b { background: var(--ink); color: var(--paper) }

#procedure { margin: 0.5rem 0; font-weight: bold }
#waiting { margin: -0.4rem 0 0.5rem }

.tools { display: flex; gap: 0.25rem }

.tools li {
  flex: 1;
  padding: 0.1rem 0;
  border: 1px solid transparent;
  border-radius: 1rem;
  background: #cfe5d3;
  text-align: center;
}

.tools .astray {
  border: 1px dashed;
  background: none;
  color: #7d6a62;
  text-decoration: line-through;
}

ol, ul {
  margin: 0;
  padding: 0;
  list-style: none;
  font-size: 0.8rem;
}

li { margin: 0 }

.teeth {
  display: grid;
  grid-template-columns: repeat(4, 1fr);
  gap: 0.3rem;
}

.teeth li {
  position: relative;
  display: grid;
  place-items: center;
  height: 2.3rem;
  overflow: hidden;
  border: 2px solid #cdbba3;
  border-radius: 0.2rem 0.2rem 0.9rem 0.9rem;
  background: white;
  color: #23805a;
}

.teeth li:nth-child(n + 5) { border-radius: 0.9rem 0.9rem 0.2rem 0.2rem }
.teeth .ailing { background: #efd582; color: var(--ink) }
.teeth .current { border-color: var(--ink); font-weight: bold }
.ailing div { position: absolute; inset: 0 auto 0 0; background: white }
.ailing span { position: relative }

#procedure { margin: 0.5rem 0; font-weight: bold }

.tools { display: flex; gap: 0.25rem }

.tools li {
  flex: 1;
  padding: 0.1rem 0;
  border: 1px solid transparent;
  border-radius: 1rem;
  background: #cfe5d3;
  text-align: center;
}

.tools .astray {
  border: 1px dashed;
  background: none;
  color: #7d6a62;
  text-decoration: line-through;
}

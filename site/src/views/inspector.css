aside { --gap: 0.75rem; outline: none; overflow-wrap: anywhere }
h2 { font-size: 0.95rem }

figure { margin: 0; overflow: hidden; border-radius: 0.75rem; background: var(--night) }
figcaption { display: flex; align-items: baseline; gap: 0.75rem; padding: 0.6rem 1rem }

.scene {
  display: grid;
  align-content: space-between;
  gap: 1.5rem;
  min-height: 13rem;
  padding: 0.9rem 1rem 1rem;
  background: url(/forest.svg) bottom / cover, linear-gradient(#2a2466, #8a4f95 50%, #f3a267 85%);
}

.platform { font-size: 0.7rem; font-weight: 700; letter-spacing: 0.12em; text-transform: uppercase }

.prompt {
  justify-self: center;
  padding: 0.6rem 1rem;
  border: 1px solid #fff3;
  border-radius: 0.5rem;
  background: #0d0b1fe0;
  color: #fff;
  font-size: 1.08rem;
  text-align: center;
}

.toolbar { grid-area: tools; display: flex; gap: 0.35rem; align-self: start; justify-self: end }
.company { grid-area: company; align-self: start; justify-self: end }

button {
  display: flex;
  flex: none;
  align-items: center;
  justify-content: center;
  gap: 0.4rem;
  min-width: 2.6rem;
  height: 2.6rem;
  padding: 0 0.7rem;
  font-size: 0.9rem;
}

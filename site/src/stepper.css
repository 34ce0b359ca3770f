.stepper {
  display: flex;
  gap: 0.35rem;
}

input {
  width: 4rem;
  padding-inline: 0;
  font-size: 1.2rem;
  font-weight: 700;
  text-align: center;
}

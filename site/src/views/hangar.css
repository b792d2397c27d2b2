.blueprint {
  padding: 1rem 1.25rem;
  overflow: hidden;
  outline: none;
  background:
    linear-gradient(#ffffff12 1px, #0000 0) 0 0 / 20px 20px,
    linear-gradient(90deg, #ffffff12 1px, #0000 0) 0 0 / 20px 20px,
    #1b3a61;
  box-shadow: 0 6px 14px -8px #0008;
  color: #eaf2fc;
}

.blueprint h2 {
  color: inherit;
  font-size: 1.4rem;
}

.blueprint p {
  max-width: 44rem;
  font-size: 0.9rem;
}

.sky {
  position: relative;
  background: linear-gradient(#9fd0f5, #fdebc8);
  color: var(--navy);
  isolation: isolate;
}

/* The clouds repeat every 800 pixels, so sliding them that far loops without a jump. */
.sky::before {
  content: "";
  position: absolute;
  z-index: -1;
  inset: 0 -800px 0 0;
  background:
    radial-gradient(70px 16px at 110px 290px, #fff 97%, #0000),
    radial-gradient(36px 22px at 100px 276px, #fff 97%, #0000),
    radial-gradient(90px 18px at 470px 350px, #fff 97%, #0000),
    radial-gradient(44px 28px at 490px 332px, #fff 97%, #0000),
    radial-gradient(60px 13px at 720px 140px, #fff 97%, #0000),
    radial-gradient(30px 19px at 710px 128px, #fff 97%, #0000);
  background-size: 800px 100%;
  animation: drift 24s linear infinite;
}

.ship {
  max-width: 36rem;
  margin: 0.75rem auto 0;
}

.skills {
  display: grid;
  grid-template-columns: repeat(auto-fill, minmax(max(14rem, 30%), 1fr));
  gap: 0.6rem;
  margin: 0;
  padding: 0;
}

li {
  display: flex;
  gap: 0.35rem;
  align-items: center;
  margin: 0;
  padding: 0.5rem 0.8rem;
  line-height: 1.3;
}

li div {
  display: grid;
  flex: 1;
}

.part-number {
  width: 1.8rem;
  color: var(--muted-foreground);
  font: 700 1.5rem var(--font-heading);
}

.rivet {
  width: 1rem;
  height: 1rem;
  border: 2px dotted var(--input);
  border-radius: 50%;
}

.earned {
  border: 2px solid #111;
  background: var(--yellow);
}

@keyframes drift {
  to { translate: -800px }
}

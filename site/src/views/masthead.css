header { background: linear-gradient(100deg, var(--deep-water), #0a5c8c); color: white }

/* The rope along a pool's side is red to 2 meters, yellow to 6, and green beyond. */
header::after {
  content: "";
  display: block;
  height: 8px;
  background:
    repeating-linear-gradient(90deg, transparent 0 12px, var(--deep-water) 12px 14px),
    linear-gradient(90deg, #e5483b 8%, var(--ball) 0 24%, #2fb380 0 49%, white 0 51%, #2fb380 0 76%, var(--ball) 0 92%, #e5483b 0);
}

.inside {
  background: none;
  display: flex;
  flex-wrap: wrap;
  gap: 0.6rem;
  align-items: center;
  max-width: 90rem;
  margin: 0 auto;
  padding: 0.7rem 1.25rem;
}

hgroup { display: flex; flex: 1 1 22rem; flex-wrap: wrap; gap: 0 1rem; align-items: baseline }
h1 { margin: 0; font-size: 1.6rem }
hgroup p { margin: 0; color: #c2dff2 }
select, button { border-color: #fff5; background-color: var(--deep-water); color: white }
select { flex: 1 1 8rem; width: 8rem; max-width: 17rem }

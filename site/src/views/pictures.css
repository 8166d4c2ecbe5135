.portrait {
  display: block;
  flex: none;
  width: var(--portrait-size, 2.25rem);
  height: var(--portrait-size, 2.25rem);
  overflow: hidden;
  border-radius: 50%;
  background: #d9cdb0;
}

.portrait img { display: block; width: 112%; max-width: none; height: auto; margin-inline: -6% }

.exhibit { display: block; width: 100%; height: auto; aspect-ratio: 4 / 3 }

/* The sticker and the stamp are sized by the picture's width, so they scale with it. */
.stamped { position: relative; container-type: inline-size; --margin: 8% }
.stamped.receipt { --margin: 14% }

.sticker, .stamp { position: absolute; font-weight: 700; text-transform: uppercase; animation: press 0.25s backwards }

.sticker {
  right: var(--margin);
  bottom: 8%;
  padding: 1.5cqw 2.5cqw;
  border-radius: 2cqw;
  background: #ffc93c;
  box-shadow: 0 1px 3px #0006;
  color: #2a2108;
  font-size: 3.4cqw;
  line-height: 1.1;
  text-align: center;
  rotate: -4deg;
}

.sticker b { display: block; font-size: 8cqw }

.stamp {
  top: 7%;
  left: 2%;
  padding: 0.3cqw 3cqw;
  border: 1.4cqw double;
  border-radius: 2cqw;
  background: #fffdf7e0;
  color: #1d6b46;
  font-size: 6.5cqw;
  letter-spacing: 0.08em;
  rotate: -10deg;
  animation-delay: 0.6s;
}

.stamp.set_aside { color: #a52f28 }

@keyframes press { from { scale: 2; opacity: 0 } }

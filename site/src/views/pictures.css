.portrait {
  display: block;
  flex: none;
  width: var(--portrait-size, 2.25rem);
  height: var(--portrait-size, 2.25rem);
  overflow: hidden;
  border-radius: 50%;
  background: #d9cdb0;
}

.portrait img { display: block; width: 112%; max-width: none; height: auto; margin-inline: -6% }

.exhibit { display: block; width: 100%; height: auto; aspect-ratio: 4 / 3 }

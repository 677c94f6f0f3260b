/* In the tray, a hint goes on the side that it grows toward, so that no button moves. */
:global(.tray) .banner {
  flex-basis: 100%;
  order: -1;
  justify-content: center;
  margin: 0;
  padding-block: 0.3rem;
  box-shadow: none;
}

:global(.scrolling .tray) .banner { order: 0 }

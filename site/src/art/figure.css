.figure, .portrait {
  flex: none;
  stroke: var(--ink);
  stroke-width: 2;
  stroke-linejoin: round;
  stroke-linecap: round;
}

.portrait {
  width: 50px;
  height: 50px;
  border-radius: 50%;
  background: #f6e2b4;
}

.look-ringmaster { --coat: #d9364a; --hat: #453a5c; --skin: #dca578; --locks: #5a3113 }
.look-carefree { --coat: #2fa08f; --hat: #e0892e; --skin: #f8d2b0; --locks: #d0602a }
.look-sly { --coat: #9a63e0; --hat: #5c3696; --skin: #b97d52; --locks: #2b2233 }
.look-grand { --coat: #d9364a; --hat: #453a5c; --skin: #f3c6a0; --locks: #b9b4bd }
.look-painter { --coat: #6f9be8; --hat: #d9364a; --skin: #dca578; --locks: #5a3113 }
.look-whimsical { --coat: #f2b63f; --hat: #2fa08f; --skin: #a86c45; --locks: #2b2233 }
.look-hasty { --coat: #f490b0; --hat: #3f72df; --skin: #f8d2b0; --locks: #e2762f }
.look-careful { --coat: #b07a48; --hat: #6a5a80; --skin: #e8b88f; --locks: #f1ece4 }
.look-tin_master, .look-tin_painter { --coat: #c9962f; --hat: #5d6b80; --skin: #c3ccd9; --locks: #7d889b }

.coat { fill: var(--coat) }
.hat { fill: var(--hat) }
.skin { fill: var(--skin) }
.locks { fill: var(--locks) }
.dark { fill: #2b2233 }
.white { fill: #fffdf8 }
.brass { fill: var(--gold); stroke-width: 1.2 }
.cheek { fill: #e23b4e4d }

.arm {
  transform-origin: 60px 84px;
  animation: flourish 0.7s ease-in-out infinite var(--flourish, paused);
}

@keyframes flourish {
  50% { rotate: 7deg }
}

.invitation { align-items: center; justify-items: center; padding-block: 3rem; text-align: center }
.invitation button { align-self: center; justify-self: center }

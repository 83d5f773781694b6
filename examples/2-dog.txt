[ᎩᏟ||dog] [ᎠᎹ||water] [ᎤᏚᎵᎭ||wants].

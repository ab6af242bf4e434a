# Photo Naming Schemes

An HTTP service where a studio defines file naming templates and gets collision-free rename plans
that keep each photograph's companion files together.

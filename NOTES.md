# Notes

## Open questions about the spec
- **Does "total padding" include gaps that the input already has?** Taken as yes, which is the stricter reading. An image that is already over the allowance is refused, and padding an image twice can't spend the allowance twice.
- **Where do the critical path and its weights come from?** The user names one routine, and the path is one run of it with all that it calls. The weights are estimated from the code's loops, and not from a profile.
- **Is the link handler an interrupt?** Taken as no. The invented processor has no interrupts, and its cache is empty at reset. With interrupts, far fewer hits would be certain.

## Rules that must always hold
1. A fetch is called a certain hit only if its line is present on every path.
2. A fetch is called a certain miss only if its line is absent on every path.
3. A move is kept only when it lowers the weighted count of possible misses.
4. Total padding stays within the allowance.
5. All references follow their targets, so the padded program does what the original did.
6. A damaged image is refused, and is never analyzed or rewritten.

Chloe est la cousine issue de germains de la fille d'Ahmed.
Elena est la cousine de la femme d'Ahmed.
George est le grand-père de la femme d'Ahmed.
Isaac est le frère du beau-père d'Ahmed.
Kenji est le mari de la cousine de la femme d'Ahmed.
Kofi est le mari de la cousine de la femme d'Ahmed.
Lucy est la femme d'Ahmed.
Marco est le frère du beau-père d'Ahmed.
Nadia est la fille d'Ahmed.
Olive est la cousine issue de germains de la fille d'Ahmed.
Omar est le frère du beau-père d'Ahmed.
Tess est la grand-mère de la femme d'Ahmed.
Uma est la belle-mère d'Ahmed.
Walter est le beau-père d'Ahmed.
Wendy est la cousine de la femme d'Ahmed.
Yasmin est la tante de la femme d'Ahmed.
Zoe est la tante de la femme d'Ahmed.

Ahmed est le père de la cousine issue de germains de Chloe.
Elena est la mère de Chloe.
George est l'arrière-grand-père de Chloe.
Isaac est le grand-père de Chloe.
Kenji est le père de la cousine issue de germains de Chloe.
Kofi est le père de Chloe.
Lucy est la cousine de la mère de Chloe.
Marco est le grand-oncle de Chloe.
Nadia est la cousine issue de germains de Chloe.
Olive est la cousine issue de germains de Chloe.
Omar est le grand-oncle de Chloe.
Tess est l'arrière-grand-mère de Chloe.
Uma est la grand-tante de Chloe.
Walter est le grand-oncle de Chloe.
Wendy est la cousine de la mère de Chloe.
Yasmin est la grand-tante de Chloe.
Zoe est la grand-mère de Chloe.

Ahmed est le mari de la cousine d'Elena.
Chloe est la fille d'Elena.
George est le grand-père d'Elena.
Isaac est le père d'Elena.
Kenji est le mari de la cousine d'Elena.
Kofi est le mari d'Elena.
Lucy est la cousine d'Elena.
Marco est l'oncle d'Elena.
Nadia est la fille de la cousine d'Elena.
Olive est la fille de la cousine d'Elena.
Omar est l'oncle d'Elena.
Tess est la grand-mère d'Elena.
Uma est la tante d'Elena.
Walter est l'oncle d'Elena.
Wendy est la cousine d'Elena.
Yasmin est la tante d'Elena.
Zoe est la mère d'Elena.

Ahmed est le mari de la petite-fille de George.
Chloe est l'arrière-petite-fille de George.
Elena est la petite-fille de George.
Isaac est le fils de George.
Kenji est le mari de la petite-fille de George.
Kofi est le mari de la petite-fille de George.
Lucy est la petite-fille de George.
Marco est le fils de George.
Nadia est l'arrière-petite-fille de George.
Olive est l'arrière-petite-fille de George.
Omar est le fils de George.
Tess est la femme de George.
Uma est la belle-fille de George.
Walter est le fils de George.
Wendy est la petite-fille de George.
Yasmin est la belle-fille de George.
Zoe est la belle-fille de George.

Ahmed est le gendre du frère d'Isaac.
Chloe est la petite-fille d'Isaac.
Elena est la fille d'Isaac.
George est le père d'Isaac.
Kenji est le gendre du frère d'Isaac.
Kofi est le gendre d'Isaac.
Lucy est la nièce d'Isaac.
Marco est le frère d'Isaac.
Nadia est la petite-nièce d'Isaac.
Olive est la petite-nièce d'Isaac.
Omar est le frère d'Isaac.
Tess est la mère d'Isaac.
Uma est la belle-sœur d'Isaac.
Walter est le frère d'Isaac.
Wendy est la nièce d'Isaac.
Yasmin est la belle-sœur d'Isaac.
Zoe est la femme d'Isaac.

Ahmed est le mari de la cousine de la femme de Kenji.
Chloe est la cousine issue de germains de la fille de Kenji.
Elena est la cousine de la femme de Kenji.
George est le grand-père de la femme de Kenji.
Isaac est le frère du beau-père de Kenji.
Kofi est le mari de la cousine de la femme de Kenji.
Lucy est la cousine de la femme de Kenji.
Marco est le frère du beau-père de Kenji.
Nadia est la cousine issue de germains de la fille de Kenji.
Olive est la fille de Kenji.
Omar est le beau-père de Kenji.
Tess est la grand-mère de la femme de Kenji.
Uma est la tante de la femme de Kenji.
Walter est le frère du beau-père de Kenji.
Wendy est la femme de Kenji.
Yasmin est la belle-mère de Kenji.
Zoe est la tante de la femme de Kenji.

Ahmed est le mari de la cousine de la femme de Kofi.
Chloe est la fille de Kofi.
Elena est la femme de Kofi.
George est le grand-père de la femme de Kofi.
Isaac est le beau-père de Kofi.
Kenji est le mari de la cousine de la femme de Kofi.
Lucy est la cousine de la femme de Kofi.
Marco est le frère du beau-père de Kofi.
Nadia est la cousine issue de germains de la fille de Kofi.
Olive est la cousine issue de germains de la fille de Kofi.
Omar est le frère du beau-père de Kofi.
Tess est la grand-mère de la femme de Kofi.
Uma est la tante de la femme de Kofi.
Walter est le frère du beau-père de Kofi.
Wendy est la cousine de la femme de Kofi.
Yasmin est la tante de la femme de Kofi.
Zoe est la belle-mère de Kofi.

Ahmed est le mari de Lucy.
Chloe est la fille de la cousine de Lucy.
Elena est la cousine de Lucy.
George est le grand-père de Lucy.
Isaac est l'oncle de Lucy.
Kenji est le mari de la cousine de Lucy.
Kofi est le mari de la cousine de Lucy.
Marco est l'oncle de Lucy.
Nadia est la fille de Lucy.
Olive est la fille de la cousine de Lucy.
Omar est l'oncle de Lucy.
Tess est la grand-mère de Lucy.
Uma est la mère de Lucy.
Walter est le père de Lucy.
Wendy est la cousine de Lucy.
Yasmin est la tante de Lucy.
Zoe est la tante de Lucy.

Ahmed est le gendre du frère de Marco.
Chloe est la petite-nièce de Marco.
Elena est la nièce de Marco.
George est le père de Marco.
Isaac est le frère de Marco.
Kenji est le gendre du frère de Marco.
Kofi est le gendre du frère de Marco.
Lucy est la nièce de Marco.
Nadia est la petite-nièce de Marco.
Olive est la petite-nièce de Marco.
Omar est le frère de Marco.
Tess est la mère de Marco.
Uma est la belle-sœur de Marco.
Walter est le frère de Marco.
Wendy est la nièce de Marco.
Yasmin est la belle-sœur de Marco.
Zoe est la belle-sœur de Marco.

Ahmed est le père de Nadia.
Chloe est la cousine issue de germains de Nadia.
Elena est la cousine de la mère de Nadia.
George est l'arrière-grand-père de Nadia.
Isaac est le grand-oncle de Nadia.
Kenji est le père de la cousine issue de germains de Nadia.
Kofi est le père de la cousine issue de germains de Nadia.
Lucy est la mère de Nadia.
Marco est le grand-oncle de Nadia.
Olive est la cousine issue de germains de Nadia.
Omar est le grand-oncle de Nadia.
Tess est l'arrière-grand-mère de Nadia.
Uma est la grand-mère de Nadia.
Walter est le grand-père de Nadia.
Wendy est la cousine de la mère de Nadia.
Yasmin est la grand-tante de Nadia.
Zoe est la grand-tante de Nadia.

Ahmed est le père de la cousine issue de germains d'Olive.
Chloe est la cousine issue de germains d'Olive.
Elena est la cousine de la mère d'Olive.
George est l'arrière-grand-père d'Olive.
Isaac est le grand-oncle d'Olive.
Kenji est le père d'Olive.
Kofi est le père de la cousine issue de germains d'Olive.
Lucy est la cousine de la mère d'Olive.
Marco est le grand-oncle d'Olive.
Nadia est la cousine issue de germains d'Olive.
Omar est le grand-père d'Olive.
Tess est l'arrière-grand-mère d'Olive.
Uma est la grand-tante d'Olive.
Walter est le grand-oncle d'Olive.
Wendy est la mère d'Olive.
Yasmin est la grand-mère d'Olive.
Zoe est la grand-tante d'Olive.

Ahmed est le gendre du frère d'Omar.
Chloe est la petite-nièce d'Omar.
Elena est la nièce d'Omar.
George est le père d'Omar.
Isaac est le frère d'Omar.
Kenji est le gendre d'Omar.
Kofi est le gendre du frère d'Omar.
Lucy est la nièce d'Omar.
Marco est le frère d'Omar.
Nadia est la petite-nièce d'Omar.
Olive est la petite-fille d'Omar.
Tess est la mère d'Omar.
Uma est la belle-sœur d'Omar.
Walter est le frère d'Omar.
Wendy est la fille d'Omar.
Yasmin est la femme d'Omar.
Zoe est la belle-sœur d'Omar.

Ahmed est le mari de la petite-fille de Tess.
Chloe est l'arrière-petite-fille de Tess.
Elena est la petite-fille de Tess.
George est le mari de Tess.
Isaac est le fils de Tess.
Kenji est le mari de la petite-fille de Tess.
Kofi est le mari de la petite-fille de Tess.
Lucy est la petite-fille de Tess.
Marco est le fils de Tess.
Nadia est l'arrière-petite-fille de Tess.
Olive est l'arrière-petite-fille de Tess.
Omar est le fils de Tess.
Uma est la belle-fille de Tess.
Walter est le fils de Tess.
Wendy est la petite-fille de Tess.
Yasmin est la belle-fille de Tess.
Zoe est la belle-fille de Tess.

Ahmed est le gendre d'Uma.
Chloe est la petite-nièce d'Uma.
Elena est la nièce d'Uma.
George est le beau-père d'Uma.
Isaac est le beau-frère d'Uma.
Kenji est le mari de la nièce d'Uma.
Kofi est le mari de la nièce d'Uma.
Lucy est la fille d'Uma.
Marco est le beau-frère d'Uma.
Nadia est la petite-fille d'Uma.
Olive est la petite-nièce d'Uma.
Omar est le beau-frère d'Uma.
Tess est la belle-mère d'Uma.
Walter est le mari d'Uma.
Wendy est la nièce d'Uma.
Yasmin est la femme du beau-frère d'Uma.
Zoe est la femme du beau-frère d'Uma.

Ahmed est le gendre de Walter.
Chloe est la petite-nièce de Walter.
Elena est la nièce de Walter.
George est le père de Walter.
Isaac est le frère de Walter.
Kenji est le gendre du frère de Walter.
Kofi est le gendre du frère de Walter.
Lucy est la fille de Walter.
Marco est le frère de Walter.
Nadia est la petite-fille de Walter.
Olive est la petite-nièce de Walter.
Omar est le frère de Walter.
Tess est la mère de Walter.
Uma est la femme de Walter.
Wendy est la nièce de Walter.
Yasmin est la belle-sœur de Walter.
Zoe est la belle-sœur de Walter.

Ahmed est le mari de la cousine de Wendy.
Chloe est la fille de la cousine de Wendy.
Elena est la cousine de Wendy.
George est le grand-père de Wendy.
Isaac est l'oncle de Wendy.
Kenji est le mari de Wendy.
Kofi est le mari de la cousine de Wendy.
Lucy est la cousine de Wendy.
Marco est l'oncle de Wendy.
Nadia est la fille de la cousine de Wendy.
Olive est la fille de Wendy.
Omar est le père de Wendy.
Tess est la grand-mère de Wendy.
Uma est la tante de Wendy.
Walter est l'oncle de Wendy.
Yasmin est la mère de Wendy.
Zoe est la tante de Wendy.

Ahmed est le mari de la nièce de Yasmin.
Chloe est la petite-nièce de Yasmin.
Elena est la nièce de Yasmin.
George est le beau-père de Yasmin.
Isaac est le beau-frère de Yasmin.
Kenji est le gendre de Yasmin.
Kofi est le mari de la nièce de Yasmin.
Lucy est la nièce de Yasmin.
Marco est le beau-frère de Yasmin.
Nadia est la petite-nièce de Yasmin.
Olive est la petite-fille de Yasmin.
Omar est le mari de Yasmin.
Tess est la belle-mère de Yasmin.
Uma est la femme du beau-frère de Yasmin.
Walter est le beau-frère de Yasmin.
Wendy est la fille de Yasmin.
Zoe est la femme du beau-frère de Yasmin.

Ahmed est le mari de la nièce de Zoe.
Chloe est la petite-fille de Zoe.
Elena est la fille de Zoe.
George est le beau-père de Zoe.
Isaac est le mari de Zoe.
Kenji est le mari de la nièce de Zoe.
Kofi est le gendre de Zoe.
Lucy est la nièce de Zoe.
Marco est le beau-frère de Zoe.
Nadia est la petite-nièce de Zoe.
Olive est la petite-nièce de Zoe.
Omar est le beau-frère de Zoe.
Tess est la belle-mère de Zoe.
Uma est la femme du beau-frère de Zoe.
Walter est le beau-frère de Zoe.
Wendy est la nièce de Zoe.
Yasmin est la femme du beau-frère de Zoe.

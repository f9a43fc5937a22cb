Å|xxdBd0Bd1Bd2Bd3Bd4Bd5Bd6Bd7Bd8Bd9Cd10Cd11Cd12Cd13Cd14Cd15Cd16Cd17Cd18Cd19Cd20Cd21Cd22Cd23Cd24Cd25Cd26Cd27Cd28Cd29Cd30Cd31Cd32Cd33Cd34Cd35Cd36Cd37Cd38Cd39Cd40Cd41Cd42Cd43Cd44Cd45Cd46Cd47Cd48Cd49Cd50Cd51Cd52Cd53Cd54Cd55Cd56Cd57Cd58Cd59Cd60Cd61Cd62Cd63Cd64Cd65Cd66Cd67Cd68Cd69Cd70Cd71Cd72Cd73Cd74Cd75Cd76Cd77Cd78Cd79Cd80Cd81Cd82Cd83Cd84Cd85Cd86Cd87Cd88Cd89Cd90Cd91Cd92Cd93Cd94Cd95Cd96Cd97Cd98Cd99JÁ¿T